# Notes

## Open questions for the owner
- **May rivals share a page?** The spec only says that they never face each other. I took the safer reading: they share neither a page nor a spread (2 and 3, 4 and 5, and so on).
- **May an ad overhang the one under it?** I took "rests on" to mean along its whole width, so no scrap of news is trapped under an ad.
- **How much room is "usable" for the news?** I chose 40% of each page, which the designer can change, and no gap above an ad that's under 50 mm deep.
- **Who may connect?** The spec names no accounts, so anyone who can reach the port may change any edition.

## Rules that must always hold
1. No ad overlaps another, or runs off its page.
2. Every ad rests on the page bottom or on other ads.
3. An ad lands only where it was promised, and a color ad only on a color page.
4. Declared rivals never face each other.
5. Every page keeps usable room for the news.
6. Every booking is placed exactly once, or listed with what blocked it.
7. A new page count is never accepted before I've been shown every ad that it displaces, and nothing else moves an ad that I've pinned.

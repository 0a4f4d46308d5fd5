// How strong an ad's promise is: one page outranks a choice of pages, which outranks no promise.
import ../placements { Ad }
import ../positions { Position }

pub fn rank(promise: Position) -> Int {
  match promise {
    :front | :back => 2
    :pages(first, last) => if first == last { 2 } else { 1 }
    :left | :right => 1
    :anywhere => 0
  }
}

// Sorting by this puts the highest rank first, and then the largest ad.
pub fn priority(ad: Ad) -> (Int, Int) { (-rank(ad.promise), -ad.size.area()) }

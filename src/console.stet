// Carries out one designer's requests. Nothing here waits or uses a port.
import ./drawing
import ./editions { Edition, TrialListing }
import ./effects { is_effect, is_revision, is_set, spares_released_pages }
import ./layouts { Layout }
import ./moves
import ./names { Name }
import ./pins
import ./plans { PageNumber, Plan }
import ./positions { Position }
import ./protocol { Command, Query, Reply, Revision, Setting }
import ./refusals { Refusal }
import ./reports
import ./resettling
import ./restacking
import ./state { State }
import ./swaps
import ./trials

// What a connection remembers between lines.
pub data Session {
  edition: Name? = none,
  page: PageNumber? = none,  // This is set in page mode.
  shown_trial: TrialListing? = none,
}

pub fn Session.answer(edit self, state: State, query: Query) -> Reply {
  match query {
    :help => Reply { details: protocol.help(), summary: "help" }
    :editions => {
      details = state.editions.all().keys().map(name => "{name}")
      Reply { details, summary: details.size.with_noun("edition", "editions") }
    }
    :open(name) => @open(state, name)
    :plan => reports.settings(state.edition(@edition_name()).layout)
    :list => reports.bookings(state.edition(@edition_name()))
    :dummy => show_dummy(state.edition(@edition_name()))
    :page(number) => @show_page(state, number)
    :next => @show_page(state, @current_page() + 1)
    :prev => @show_page(state, @previous_page(state))
    :trial => @show_trial(state.edition(@edition_name()))
    :done => {
      @page = none
      Reply { summary: "left page mode" }
    }
  }
}

// If this fails, the caller discards its edits to the state and the session.
pub fn Session.run(edit self, edit state: State, command: Command) -> Reply {
  // Only `delete` removes an edition, only the open one changes, and only as the command says.
  // Whatever the command is, it disturbs no released page.
  claim every name: Name {
    if succeeds and (old state).editions.row(name) is some(before) and command != :delete(name) {
      state.editions.row(name) is some(after)
        and if old @edition == name {
          is_effect(command, old self, before, after)
            and spares_released_pages(command, before.layout, after.layout)
        } else {
          identical(after, before)
        }
    }
  }

  match command {
    :new(name, plan) => {
      state.add(name, Edition(plan))
      @open(state, name)
    }
    :delete(name) => {
      state.delete(name)
      Reply { summary: "deleted {name}" }
    }
    :revise(revision) => state.change(@edition_name(), (edit edition) => {
      edition.check_no_trial()  // The edition would refuse too, but only after the work was done.
      reply = @revise(edit edition, revision)
      @with_drawing(edition, reply)
    })
    :pages(count) => state.change(@edition_name(), (edit edition) => {
      edition.start_trial(trials.with_page_count(edition, count))
      @show_trial(edition)
    })
    :accept => state.change(@edition_name(), (edit edition) => {
      edition.accept_trial(@shown_trial.take())
      @with_drawing(edition, reports.unplaced(edition))
    })
    :discard => state.change(@edition_name(), (edit edition) => {
      edition.discard_trial()
      @with_drawing(edition, Reply { summary: "discarded the trial" })
    })
  }
}

fn Session.revise(self, edit edition: Edition, revision: Revision) -> Reply {
  claim if succeeds { is_revision(revision, self, old edition, edition) }

  match revision {
    :book(ad) => {
      var next = copy edition.layout
      next.book(ad)
      edition.revise(next)
      Reply { summary: "booked {reports.describe_ad(ad)}" }
    }
    :cancel(name) =>
      change_to(edit edition, resettling.cancel(edition.layout, name), "canceled {name}")
    :correct(name, advertiser) => {
      edition.correct(name, advertiser)
      Reply { summary: "corrected {reports.describe_ad(edition.layout.booking(name))}" }
    }
    :set(setting) => {
      next = resettling.replan(edition, with_setting(edition.layout.plan, setting))
      var reply = change_to(edit edition, next, "noted")
      if setting is :rivals(a, b) {
        reply.details += reports.notes_on_rivals(edition.layout, a, b)
      }

      reply
    }
    :stack => {
      edition.revise(restacking.restack(edition))
      reports.unplaced(edition)
    }
    :pin(name, column) => {
      next = pins.bring_to_page(edition.layout, name, @current_page(), column)
      reply = change_to(edit edition, next, "pinned {name}")
      edition.pin(name)
      reply
    }
    :swap(a, b) => change_to(edit edition, swaps.swap_ads(edition, a, b), "swapped {a} and {b}")
    :unpin(name) => {
      edition.unpin(name)
      Reply { summary: "unpinned {name}" }
    }
    :release(position) => set_released(edit edition, position, true)
    :recall(position) => set_released(edit edition, position, false)
  }
}

fn set_released(edit edition: Edition, position: Position, is_released: Bool) -> Reply {
  var next = copy edition.layout
  next.set_released(position, is_released)
  edition.revise(next)
  reports.dummy(edition.layout, position)
}

fn with_setting(take plan: Plan, setting: Setting) -> Plan {
  claim if succeeds { is_set(setting, old plan, result) }

  match setting {
    :color(positions) => plan.color = positions
    :news(rule) => plan.keep_for_news(rule)
    :rivals(a, b) => plan.declare_rivals(a, b)
    :truce(a, b) => plan.end_rivalry(a, b)
  }

  plan
}

// The reply lists each ad that the change has moved.
fn change_to(edit edition: Edition, take next: Layout, summary: Text) -> Reply {
  proved require next.plan.page_count == edition.layout.plan.page_count
  proved require next.plan.released == edition.layout.plan.released

  moved = moves.between(edition.layout, next)
  edition.revise(next)
  Reply { details: moved.map(move => reports.describe_move(edition.layout, move)), summary }
}

fn Session.edition_name(self) -> Name { @edition else fail Refusal.no_open_edition }

fn Session.current_page(self) -> PageNumber { @page else fail Refusal.not_in_page_mode }

// The open page may be past the last one, if the page count has changed since it was opened.
fn Session.previous_page(self, state: State) -> Int {
  min(@current_page() - 1, state.edition(@edition_name()).preview().layout.plan.page_count)
}

// During a trial, it's the trial's pages that are shown.
fn Session.show_page(edit self, state: State, number: Int) -> Reply {
  edition = state.edition(@edition_name())
  preview = edition.preview()
  page = preview.layout.plan.find_page(number) else fail Refusal.no_such_page(number)
  @page = page
  with_trial_mark(edition, reports.page_view(preview, page))
}

fn show_dummy(edition: Edition) -> Reply {
  with_trial_mark(edition, reports.dummy(edition.preview().layout, :anywhere))
}

fn with_trial_mark(edition: Edition, take reply: Reply) -> Reply {
  if edition.trial is not none { reply.summary.add(" (trial)") }
  reply
}

fn Session.show_trial(edit self, edition: Edition) -> Reply {
  listing = edition.trial_listing()
  @shown_trial = listing
  reports.trial(listing)
}

// In page mode, the reply to a change begins with the page as it now looks.
fn Session.with_drawing(self, edition: Edition, reply: Reply) -> Reply {
  page = edition.layout.plan.find_page(@page else return reply) else return reply
  Reply { ..reply, details: drawing.draw(edition, page) + reply.details }
}

fn Session.open(edit self, state: State, name: Name) -> Reply {
  edition = state.edition(name)
  trial = if edition.trial is none { "" } else { ", with a trial waiting" }
  self = Session { edition: name }
  Reply { summary: "opened {name}: {reports.describe_plan(edition.layout.plan)}{trial}" }
}

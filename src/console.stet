// Carries out one designer's requests. Nothing here waits or uses a port.
import ./drawing
import ./editions { Edition }
import ./layouts { Layout }
import ./moves
import ./names { Name }
import ./plans { PageNumber, Plan }
import ./protocol { Command, Query, Reply, Revision, Setting }
import ./rearrange
import ./refusals { Refusal }
import ./reports
import ./stacker
import ./state { State }

// What a connection remembers between lines.
pub data Session {
  edition: Name? = none,
  page: PageNumber? = none,  // This is set in page mode.
}

pub fn Session.answer(edit self, state: State, query: Query) -> Reply {
  match query {
    :help => Reply { details: protocol.help(), summary: "help" }
    :editions => {
      details = state.editions.all().keys().map(name => "{name}")
      Reply { details, summary: details.size.with_noun("edition", "editions") }
    }
    :open(name) => @open(state, name)
    :plan => reports.settings(state.edition(@edition_name()).layout.plan)
    :list => reports.bookings(state.edition(@edition_name()).layout)
    :page(number) => @show_page(state, number)
    :turn(pages) => @show_page(state, @current_page() + pages)
    :done => {
      @page = none
      Reply { summary: "left page mode" }
    }
  }
}

// If this fails, the caller discards its edits to the state and the session.
pub fn Session.run(edit self, edit state: State, command: Command) -> Reply {
  match command {
    :new(name, plan) => {
      state.add(name, Edition { layout: Layout(plan) })
      @open(state, name)
    }
    :delete(name) => {
      state.delete(name)
      Reply { summary: "deleted {name}" }
    }
    :revise(revision) => {
      edit edition = state.edition_to_edit(@edition_name())
      reply = revise(edit edition.layout, revision)
      @with_drawing(edition.layout, reply)
    }
  }
}

fn revise(edit layout: Layout, revision: Revision) -> Reply {
  match revision {
    :book(ad) => {
      layout.book(ad)
      Reply { summary: "booked {reports.describe_ad(ad)}" }
    }
    :cancel(name) => change_to(edit layout, rearrange.cancel(layout, name), "canceled {name}")
    :set(setting) => {
      next = rearrange.replan(layout, with_setting(layout.plan, setting))
      change_to(edit layout, next, "noted")
    }
    :stack => {
      layout = stacker.restack(layout)
      reports.unplaced(layout)
    }
  }
}

fn with_setting(take plan: Plan, setting: Setting) -> Plan {
  match setting {
    :color(positions) => plan.color = positions
    :news(rule) => plan.keep_for_news(rule)
    :rivals(a, b) => plan.declare_rivals(a, b)
    :truce(a, b) => plan.end_rivalry(a, b)
  }

  plan
}

// The reply lists each ad that the change has moved.
fn change_to(edit layout: Layout, take next: Layout, summary: Text) -> Reply {
  details = moves.between(layout, next).map(move => reports.describe_move(next, move))
  layout = next
  Reply { details, summary }
}

fn Session.edition_name(self) -> Name { @edition else fail Refusal.no_open_edition }

fn Session.current_page(self) -> PageNumber { @page else fail Refusal.not_in_page_mode }

fn Session.show_page(edit self, state: State, number: Int) -> Reply {
  layout = state.edition(@edition_name()).layout
  page = layout.plan.find_page(number) else fail Refusal.no_such_page(number)
  @page = page
  reports.page_view(layout, page)
}

// In page mode, the reply to a change begins with the page as it now looks.
fn Session.with_drawing(self, layout: Layout, reply: Reply) -> Reply {
  page = layout.plan.find_page(@page else return reply) else return reply
  Reply { ..reply, details: drawing.draw(layout, page) + reply.details }
}

fn Session.open(edit self, state: State, name: Name) -> Reply {
  plan = state.edition(name).layout.plan
  self = Session { edition: name }
  Reply { summary: "opened {name}: {reports.describe_plan(plan)}" }
}

// An agenda, as both the server and the page have it. All but Agenda itself are saved too, in a
// meeting or its record, so run `stet accept` after changing one.
import time
import ./rulings { Ruling }
import ./timing { Timing }

pub type Title = Text
  where not it.is_blank() and it.char_count() <= 200, "Enter a title of up to 200 characters."

pub type Headcount = Int where it >= 1, "Enter a whole number, 1 or more."

pub data Occasion { title: Title, day: time.Date }

pub data Topic {
  title: Title,
  organization_ids: List<Text> = [],
  needs: Headcount? = none,    // for a decision that takes more members than the quorum
  named_ids: List<Text> = [],  // the members whom it concerns
}

// `revision` counts its edits and its moves to another meeting, so that one is noticed even if it
// has been undone. The server asks for the present revision only of a move. The page also stops the
// first press of a move, a removal or a record after it has received a new one.
pub data Item { id: Text, topic: Topic, revision: Int = 0 }

// `organizations` has the names that go with the topic's ids.
pub data RuledItem { key id: Text, topic: Topic, organizations: List<Text>, ruling: Ruling }

pub data Attendee { key member_id: Text, name: Text, is_coming: Bool }
pub data Stamp { secretary_name: Text, at: Moment }

pub data Agenda {
  id: Text,
  occasion: Occasion,
  attendees: List<Attendee>,
  items: List<RuledItem>,
  timing: Timing,
  recorded: Stamp? = none,

  // The meeting's year, if the form for that hasn't opened yet.
  unopened_year: Text? = none,

  // By item id. These aren't in `items`, since a record saves those, and has no revisions.
  revisions: Map<Text, Int> = Map(),
}

// One of an open meeting's items as it's saved, which is what a move or a removal sends.
pub fn Agenda.as_saved(self, item: RuledItem) -> Item {
  Item { id: item.id, topic: item.topic, revision: @revisions.get(item.id) else 0 }
}

// Just what the screen shows.
pub fn Agenda.without_revisions(take self) -> Agenda { Agenda { ..self, revisions: Map() } }

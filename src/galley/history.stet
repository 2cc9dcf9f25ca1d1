// What has happened to a menu's clearance and its cards. It's worked out by comparing the menu
// before and after each change, so no route can forget to record it.
import json { Json }
import ./allergens { Warnings }
import ./approval { Office }
import ./menu { Menu }

pub data Signed { office: Office }
pub data Overridden { reason: Text }
pub data PrintedCard { recipe: Text, warnings: Warnings }
pub data Cards { cards: List<PrintedCard> }
pub data OilChange { fryer: Int }

pub type Event =
  | signed(Signed)
  | overridden(Overridden)
  | cards_issued(Cards)
  | cards_withdrawn(Cards)
  | served
  | reopened
  | oil_planned(OilChange)
  | oil_cancelled(OilChange)
  | oil_changed(OilChange)

pub Event is Json { tag = :member("type") }

// `by` is the name of whoever made the change that led to the event.
pub data Entry { at: Moment, by: Text?, revision: Int, event: Event }

pub fn events_between(was: Menu, now: Menu) -> List<Event> {
  var events = oil_events(was, now)
  for signature in now.approval.signatures() {
    if not was.approval.signatures().has(signature) {
      events.push(:signed(Signed { office: signature.office }))
    }
  }

  if now.override != was.override and now.override is some(override) {
    events.push(:overridden(Overridden { reason: override.reason }))
  }

  (earlier, later) = (standing_cards(was), standing_cards(now))
  withdrawn = earlier.filter(card => not later.any(other => other.recipe == card.recipe))
  if not withdrawn.is_empty() { events.push(:cards_withdrawn(Cards { cards: withdrawn })) }
  issued = later.filter(card => not earlier.has(card))
  if not issued.is_empty() { events.push(:cards_issued(Cards { cards: issued })) }

  if now.is_served and not was.is_served { events.push(:served) }
  if was.is_served and not now.is_served { events.push(:reopened) }
  events
}

fn oil_events(was: Menu, now: Menu) -> List<Event> {
  var events = List<Event>()
  for fryer, oil in now.oil_changes {
    if was.oil_changes.get(fryer) != oil { events.push(:oil_planned(OilChange { fryer })) }
  }

  is_made = now.oil_changes_made > was.oil_changes_made
  for fryer, _ in was.oil_changes {
    if now.oil_changes.has(fryer) { continue }
    change = OilChange { fryer }
    events.push(if is_made { :oil_changed(change) } else { :oil_cancelled(change) })
  }

  events
}

fn standing_cards(shown: Menu) -> List<PrintedCard> {
  shown.dishes.filter_map(each => {
    :standing(warnings) = each.card else return none
    PrintedCard { recipe: each.recipe, warnings }
  })
}

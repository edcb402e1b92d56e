// A batch of edits, and what rehearsing it found.
import ./changes { Change }
import ./edits { Edit }
import ./hidden { HiddenRule }
import ./policy { Name, Policy }

pub type Title = Text where 1 <= it.char_count() <= 200

// Who did something, by their member id, and when.
pub data Signature { by: Text, at: Moment }

pub type Status = open | accepted(Signature) | rejected(Signature)

pub data Batch { title: Title, uploaded: Signature, effects: List<Effect>, status: Status = :open }

// How many changes open and close traffic at one of the batch's firewalls.
pub data Effect { firewall: Name, opened: Int, closed: Int }

// What a batch does to one firewall. It has its own copy of the list that it began from, so that it
// stays true whatever happens to the firewall later.
pub data Rehearsal {
  edits: List<Edit>,
  before: Policy,
  after: Policy,
  changes: List<Change>,
  hidden_before: List<HiddenRule>,
  hidden_after: List<HiddenRule>,
}

pub data BadEdit { position: Size, reason: edits.EditError }

pub fn rehearse(before: Policy, steps: [Edit]) -> Rehearsal {
  var after = copy before
  for position, step in steps {
    edits.apply(edit after.rules, step) catch reason { fail BadEdit { position, reason } }
  }

  Rehearsal {
    edits: copy steps,
    changes: changes.find(before, after),
    hidden_before: hidden.find(before),
    hidden_after: hidden.find(after),
    before,
    after,
  }
}

pub fn Rehearsal.opens(self, change: Change) -> Bool {
  @after.action_at(change.position_after) == :allow
}

pub fn Rehearsal.effect(self, firewall: Name) -> Effect {
  opened = @changes.count(change => @opens(change))
  Effect { firewall, opened, closed: @changes.size - opened }
}

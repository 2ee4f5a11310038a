// Puts everyone on a pasted list in one tier, once the author has seen what that does.
import calls { Seen }
import fields
import time { Date }
import server/backend { After, Now, Staff, Tx }
import server/members { Member }
import ./account
import ./account_mail
import ./invitations
import ./pasted { Addressee }
import ./schedule { Membership }
import ./state { State, database }
import ./support { Support }
import ./tiers { ListedTier, Placement }

pub data PastedList { text: Text, tier_id: Text, last_day: Date? }

// What would happen to one person. `support` is what they have now.
pub data Effect {
  key email: Text,
  name: Text,
  is_new: Bool,
  is_disabled: Bool,
  support: Support,
  old_tier_name: Text?,  // if their last day has passed
  moves_down: Bool,
  ends_sooner: Bool,
}

pub Effect is fields.Fields

// What a preview rests on. `readers` is in the list's order, with none for an address that has no
// account.
pub data Basis { tiers: List<ListedTier>, readers: List<Placement?> }

// `reach` is that of the chosen tier.
pub data Preview { tier_name: Text, reach: Int, effects: List<Effect>, basis: Basis }

export query preview(_: Staff, now: Now, list: PastedList) -> Preview {
  (db, accounts, people) = (database.state(), database.members(), people_on(list))
  plan = db.schedule.plan
  tiers.check_choice(plan, list.tier_id, list.last_day, now)
  found = people.map(person => accounts.by_name(person.email))
  effects = List.filled_by(people.size, i => effect(db, people[i], found[i], list, now))
  Preview {
    tier_name: plan.name_of(list.tier_id),
    reach: db.schedule.reach(plan.lead_of(list.tier_id), now),
    effects: effects.sorted_by(it => not (it.moves_down or it.ends_sooner)),
    basis: basis(db, found, now),
  }
}

fn effect(db: State, person: Addressee, member: Member?, list: PastedList, now: Moment) -> Effect {
  (schedule, plan) = (db.schedule, db.schedule.plan)
  was = if member is some(known) { db.membership_at(known.id, now) } else { Membership {} }
  moved = schedule.moved(was, list.tier_id, list.last_day, now)
  Effect {
    email: member?.name else person.email,
    name: if member is some(known) {
      account.name_of(db, known.id)
    } else {
      person.name_or_default()
    },
    is_new: member is none,
    is_disabled: member?.disabled == true,
    support: Support(schedule, was, now),
    old_tier_name: was.lapse?.tier_name,
    moves_down: plan.lead_of(moved.tier_id) < plan.lead_of(was.tier_id),
    ends_sooner: ends_sooner(was, moved),
  }
}

// This compares moments, since the two last days may have been set in different zones.
fn ends_sooner(was: Membership, moved: Membership) -> Bool {
  if was.tier_id is none { return false }  // A free reader has no support to cut short.
  new_end = moved.ends else return false
  old_end = was.ends else return true
  new_end.last_moment < old_end.last_moment
}

fn basis(db: State, found: [Member?], now: Moment) -> Basis {
  readers = found.map(member => some(Placement(db, (try member).id, now)))
  Basis { tiers: tiers.listing(db.schedule.plan), readers }
}

// As with a single invitation, the mail settings are checked first, and `save` is the transaction.
export mutation confirm(_: Staff, seen: Seen<Basis>, list: PastedList) -> After<Confirmed, ()> {
  if seen.value.readers.any(reader => reader is none) { account_mail.check_can_send() }
  After(Confirmed { seen, list })
}

data Confirmed { seen: Seen<Basis>, list: PastedList }

Confirmed is backend.Change {
  fn save(self, staff: Staff, edit db: State, edit tx: Tx) {
    // Everyone who was previewed is moved, and nobody else who was already here.
    claim if succeeds {
      every reader in @seen.value.readers {
        if reader is some(listed) {
          db.membership(listed.reader_id).is_in(@list.tier_id, @list.last_day)
        }
      }
    }

    claim if succeeds {
      every id: Text {
        if (old db).names.row(id) is some(name) {
          db.names.row(id) == name
            and (db.membership(id) == (old db).membership(id)
              or any reader in @seen.value.readers { reader?.reader_id == id })
        }
      }
    }

    claim if succeeds { identical(db.schedule, (old db).schedule) }
    claim members.set_role never called and members.enable never called

    people = people_on(@list)
    found = people.map(person => tx.members.by_name(person.email))
    @seen.check_unchanged(basis(db, found, tx.now))
    tiers.check_choice(db.schedule.plan, @list.tier_id, @list.last_day, tx.now)

    var reader_ids = List<Text>()
    for i, person in people {
      invariant reader_ids.size == i
      invariant every j in 0..i {
        if found[j] is some(member) {
          reader_ids[j] == member.id
        } else {
          (old db).names.row(reader_ids[j]) is none
        }
      }

      invariant every id: Text {
        if (old db).names.row(id) is some(name) { db.names.row(id) == name }
      }

      reader_ids.push(found[i]?.id else invite(staff, edit db, edit tx, person))
    }

    db.move_readers(reader_ids, @list.tier_id, @list.last_day, tx.now)
  }
}

// Returns the id of the new account, which is a reader's.
fn invite(staff: Staff, edit db: State, edit tx: Tx, person: Addressee) -> Text {
  member = invitations.send(staff, edit db, edit tx, person.email)
  db.names.insert(member.id, person.name_or_default())
  member.id
}

fn people_on(list: PastedList) -> List<Addressee> {
  pasted.read(list.text) catch problem {
    reason: Text = match problem {
      :not_an_address(line) | :at_sign_in_name(line) =>
        "Line {line} isn't an address. Put one on each line, by itself or as Name <address>, with "
          + "no @ inside the name."
      :name_too_long(line) => "The name on line {line} has over 100 characters."
      :nobody => "Paste at least one address."
      :too_many => "A list can have up to {pasted.max_people.with_commas()} people."
    }

    fail calls.invalid(reason, field: "text")
  }
}

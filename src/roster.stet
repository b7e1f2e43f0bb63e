// Whom an analyst asks to read a round.
import calls
import server/backend { Request, Tx, User }
import server/members { Members }
import server/saved_state
import ../share/reading { ReaderRole, listing_order }
import ../share/roles
import ./access
import ./account
import ./round_mail
import ./state { database, Naming, Roster, RoundKey, State }

pub data Candidate { key id: Text, name: Text, role: ReaderRole }

// Lists those who can be named.
export query candidates(user: User, request: Request) -> List<Candidate> {
  access.check_may_name(access.viewer(user))

  // The rows are read last, so that they have a name for every account.
  (accounts, rows) = (database.members(), database.state())
  saved_state.read(request, rows, db => candidates_in(db, accounts))
}

fn candidates_in(db: State, accounts: Members) -> List<Candidate> {
  found = accounts.list().items.filter_map(member => Candidate {
    id: member.id,
    name: account.name_of(db, member.id),
    role: try access.reader_role(accounts, member.id),
  })

  found.sorted_by(it => listing_order(it.role, it.name))
}

// Whether this account is a developer's or a tester's, as `role` says, and can be signed in to.
pub spec fn can_read_as(accounts: Members, id: Str, role: ReaderRole) -> Bool {
  accounts.get(id) is some(member)
    and not member.invited
    and not member.disabled
    and roles.with_rank(member.role) == if role is :developer { :developer } else { :tester }
}

// Returns the roster that a round opens with, or fails with why these readers can't be named.
pub fn first_roster(accounts: Members, ids: [Text]) -> Roster {
  claim if succeeds {
    (every id: Text { result.readers.has(id) == ids.has(id) })
      and (every id, naming in result.readers {
        not naming.is_excused and can_read_as(accounts, id, naming.role)
      })
      and every role: ReaderRole {
        any id in ids { can_read_as(accounts, id, role) }
      }
  }

  var readers = Map<Text, Naming>()
  for id in ids { readers[id] = naming_of(accounts, id) }
  if not ReaderRole.all.all(role => readers.any((_, naming) => naming.role == role)) {
    fail calls.invalid("Name at least one developer and one tester.")
  }

  Roster { readers }
}

// Names another reader, or an excused one again.
export mutation name(edit db: State, edit tx: Tx, id: Text, number: Int, reader_id: Text) {
  spec round = (copy id, number)
  claim if succeeds {
    (any role: ReaderRole { can_read_as(old tx.members, reader_id, role) }) and every other: Text {
      db.waits_for(round, other) == (other == reader_id or (old db).waits_for(round, other))
    }
  }

  claim if (old db).waits_for(round, reader_id) { identical(db, old db) }
  claim db.rosters.differs_only_at((old db).rosters, round)

  key: RoundKey = (copy id, number)
  _ = access.round_to_chase(db, access.actor(tx), key)
  var roster = saved(db, key)
  naming = naming_of(tx.members, reader_id)
  if roster.awaits(reader_id) { return }
  roster.readers[reader_id] = naming
  db.rosters.put(key, roster)
  round_mail.tell(edit tx, key, [reader_id], :named)
}

export mutation excuse(edit db: State, edit tx: Tx, id: Text, number: Int, reader_id: Text) {
  spec round = (copy id, number)
  claim if succeeds {
    every other: Text {
      db.waits_for(round, other) == (other != reader_id and (old db).waits_for(round, other))
    }
  }

  // The harm to avoid is an analyst who passes her rule by dropping the reader who misread it.
  claim identical(db, State { ..old db, rosters: db.rosters })
  claim db.rosters.differs_only_at((old db).rosters, round)

  key: RoundKey = (copy id, number)
  _ = access.round_to_chase(db, access.actor(tx), key)
  var roster = saved(db, key)
  naming = roster.readers.get(reader_id) else fail calls.invalid("That reader hasn't been named.")
  roster.readers[reader_id] = Naming { role: naming.role, is_excused: true }
  db.rosters.put(key, roster)
}

pub fn saved(db: State, key: RoundKey) -> Roster {
  db.rosters.get(key) else fail calls.invalid("This round opened with nobody named, and stays so.")
}

fn naming_of(accounts: Members, id: Str) -> Naming {
  role = access.reader_role(accounts, id)
    else fail calls.invalid("Only a developer or a tester who can sign in can be named.")
  Naming { role }
}

// Whether the round is meant for this reader, as it is for everyone if nobody was named.
pub fn is_asked(db: State, key: RoundKey, reader_id: Str) -> Bool {
  claim result == (db.rosters.row(key) is none or db.waits_for(key, reader_id))

  roster = db.rosters.get(key) else return true
  roster.awaits(reader_id)
}

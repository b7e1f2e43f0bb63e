// The parts of the page that read private rows, each compared in two states, for privacy.stet.
part of rule_page

pub proof fn parts_look_alike(viewer: Viewer, db: State, other: State, key: RoundKey) {
  require privacy.look_alike(viewer.id, db, other), db.rounds.row(key) is not none
  claim if readers(db, viewer, key) returns one and readers(other, viewer, key) returns two {
    identical(one, two)
  }

  claim if db.rounds.row(key) is some(round)
      and stage(db, viewer, key, round) returns one
      and stage(other, viewer, key, round) returns two {
    identical(one, two)
  }
}

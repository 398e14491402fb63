// Turns a desk's state into bytes and back. Here `saved` always means the bytes.
//
// All of these formats still resume, and the last is the one that is written. Each has a folder of
// real saves in golden/.
//
//   Format       Type     What was new in it
//   1_bare       SavedV1  The cases, with no checksum.
//   2_checksum   SavedV1  The header that checksum.stet describes.
//   3_reviews    Saved    Each decided case's review, which `upgrade` works out for older saves.
//   4_clearing   Saved    `cleared`, which is empty in older saves.
//   5_telling    Saved    `untold`, which is empty in older saves, so their drivers count as told.

import bytes { Bytes }
import ./appeal { AppealId }
import ./book { Book, Case }
import ./checksum
import ./review { Review }
import ./stubs { Stub }

pub data Saved { cases: List<Case>, cleared: List<Stub> = [], untold: List<AppealId> = [] }

Saved is Bytes {
  is_saved = true
  version = 2

  fn upgrade(take old: SavedV1) -> Saved {
    var cases = old.cases
    add_upheld_reviews(edit cases)
    Saved { cases }
  }
}

data SavedV1 { cases: List<Case> }
SavedV1 is Bytes

// Before reviews were kept, only an upheld appeal had a refund, and that left out just the segments
// that were already refunded. A closed appeal gets no review, since nothing says which those were.
fn add_upheld_reviews(edit cases: [Case]) {
  claim every at, was in old cases {
    identical(cases[at], Case { ..was, review: cases[at].review })
  }

  // If there are no accounts, `Book.of` refuses these too.
  accounts = book.accounts_for(cases.map(case => case.stub())) else return
  for edit case in cases {
    if case.status is not (:owed(_) | :paid(_)) { continue }
    account = accounts.get(case.appeal.trip) else panic("each refund is in its trip's account")
    var already_refunded = account.already_refunded(case.appeal)
    already_refunded.retain((_, by) => by != case.appeal.id)
    case.review = Review { verdict: :upheld, already_refunded }
  }
}

pub spec fn is_save_of(saved: [u8], earlier: Book, untold: [AppealId]) -> Bool {
  checksum.is_intact(saved)
    and bytes.spells(saved[checksum.header_size..], Saved {
      cases: earlier.cases.values(),
      cleared: earlier.cleared.values(),
      untold,
    })
    and every id in untold { earlier.has_review(id) }
}

pub fn encode(current: Book, take untold: List<AppealId>) -> List<u8> {
  proved require every id in untold { current.has_review(id) }
  claim is_save_of(result, current, untold)

  checksum.wrap(bytes.encode(Saved {
    cases: current.cases.values(),
    cleared: current.cleared.values(),
    untold,
  }))
}

// Reads a save of any format, or returns none if it's damaged. It may still break a book's rules.
pub fn decode(saved: [u8]) -> Saved? {
  claim if result is not none {
    contents_of(saved) is some(contents) and identical(result, bytes.try_decode<Saved>(contents))
  }

  claim if checksum.has_one_wrong_byte(saved) { result is none }
  claim every was: Saved {
    if checksum.is_intact(saved) and bytes.spells(saved[checksum.header_size..], was) {
      identical(result, was)
    }
  }

  decode_contents(try contents_of(saved))
}

// A save of format 1 is an encoded SavedV1, which begins like this. Both bytes differ from the
// header's "TA", so one wrong byte can't get a newer save past its checksum.
const start_of_bare_save: [u8] = [0x81, 0xfe]

fn contents_of(saved: [u8]) -> [u8]? {
  claim if checksum.is_intact(saved) { result == saved[checksum.header_size..] }
  claim if result is some(contents) { checksum.is_intact(saved) or contents == saved }
  claim if checksum.has_one_wrong_byte(saved) { result is none }

  if saved.starts_with(start_of_bare_save) { saved } else { checksum.unwrap(saved) }
}

fn decode_contents(contents: [u8]) -> Saved? {
  claim every was: Saved {
    if bytes.spells(contents, was) { identical(result, was) }
  }

  proof maps_go_by_entries()
  bytes.try_decode<Saved>(contents)
}

// The latest changes that came with a reference, so that a repeat of one can get its first reply.
import server/store
import ./changes { Change, Outcome }
import ./schedule { Appointment }

const max_receipts = 10_000

pub type Reference = Text where is_reference(it)

fn is_reference(word: [u8]) -> Bool {
  1 <= word.size <= 64 and word.all(byte => byte is 'A'..='Z' | 'a'..='z' | '0'..='9' | '-')
}

// `number` is how many were saved before this one. The outcome is saved as just the list that an
// OFF gives, since that's how existing data has it.
pub data Receipt { number: Int, change: Change, canceled: List<Appointment> }

pub fn Receipt.outcome(self) -> Outcome {
  if @change is :off(_, _) { :day_off(@canceled) } else { :done }
}

data ReceiptIndexes { number: store.Index<Int> }

ReceiptIndexes is store.Indexes<Text, Receipt> {
  fn add_keys(edit self, _reference: Text, receipt: Receipt) { @number.add(receipt.number) }
}

pub type Receipts {
  kept: store.Table<Text, Receipt, store.InMemory, ReceiptIndexes> = store.Table(),
  pub readonly total: Int = 0,  // how many have ever been saved
}

pub Receipts is store.Tables

pub fn Receipts.new() -> Receipts { Receipts {} }

pub spec fn Receipts.row(self, reference: Text) -> Receipt? { @kept.row(reference) }

// Whether it's among the last 10,000 to be saved.
pub spec fn Receipts.is_recent(self, receipt: Receipt) -> Bool {
  @total - 10_000 <= receipt.number < @total
}

// Whether every older reference counts as new. `State.rules` has every change keep this.
pub spec fn Receipts.are_all_recent(self) -> Bool {
  every reference: Text {
    if @row(reference) is some(receipt) { @is_recent(receipt) }
  }
}

pub fn Receipts.get(self, reference: Reference) -> Receipt? { @kept.get(reference) }

pub fn Receipts.add(edit self, reference: Reference, change: Change, outcome: Outcome) {
  // At most one receipt has that number, but the proofs of `State.rules` aren't told that numbers
  // are unique. So this is a loop, which leaves none either way.
  for oldest in @kept.all_with_key(it => it.number, @total - max_receipts).keys() {
    @kept.remove(oldest)
  }

  canceled: List<Appointment> = match outcome {
    :day_off(appointments) => appointments
    :done => []
  }

  @kept.insert(reference, Receipt { number: @total, change, canceled })
  @total += 1
}

expect is_reference(each("a", "Z-09", "-")) and is_reference("a".repeat(64))
expect not is_reference(each("", "c_1", "a.b", "hẹn")) and not is_reference("a".repeat(65))

test "just the last 10,000 references are kept" {
  var receipts = Receipts()
  for at in 0..25_000 { receipts.add("n{at}", :off(8, at), :day_off([])) }
  for at in 0..25_000 {
    expect receipts.get("n{at}")?.change == if at < 15_000 { none } else { Change.off(8, at) }
  }
}

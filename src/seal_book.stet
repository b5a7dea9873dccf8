// Each chart's seal at each of its numbers, so that finding one takes no walk through the log.
//
// None of this is saved. It's worked out again at each start, so data from any release gets the
// same seals, and opens even on a full disk.
import server/store
import ./chart { Change, Correction, Name }
import ./seal { Digest, PackedSeal, digest_of }

// A row for each seal would take more memory than a small correction does, and a broker that's
// full couldn't then open its data.
const page_size = 256

// The digest is the one that the last of the seals was made from.
data Page { seals: List<PackedSeal> = [], digest: Digest }

pub type SealBook {
  // By chart, and by how many pages come before.
  pages: store.Table<(Name, Int), Page, store.Unsaved> = store.Table(),
}

pub SealBook is store.Tables

// Whatever the book has for this chart is true of this log. It needn't have all of it.
pub spec fn SealBook.agrees_with(self, chart_name: Name, log: [Correction]) -> Bool {
  every place: Int {
    if @pages.row((chart_name, place)) is some(page) { page.is_true_of(log, place * page_size) }
  }
}

spec fn Page.is_true_of(self, log: [Correction], start: Int) -> Bool {
  0 <= start
    and start + @seals.size <= log.size
    and @digest == digest_of(log[..start + @seals.size])
    and every at, packed in @seals { packed == digest_of(log[..start + at + 1])?.packed_seal() }
}

pub proof fn outlasts_new_corrections(
  book: SealBook,
  chart_name: Name,
  log: [Correction],
  later: [Correction],
) {
  require book.agrees_with(chart_name, log), log.is_prefix_of(later)
  claim book.agrees_with(chart_name, later)
}

pub fn SealBook.new() -> SealBook {
  claim every chart_name: Name {
    every log: List<Correction> { result.agrees_with(chart_name, log) }
  }

  SealBook {}
}

pub fn SealBook.find(self, chart_name: Name, number: Int) -> PackedSeal? {
  claim every log: List<Correction> {
    if @agrees_with(chart_name, log) and 1 <= number <= log.size and result is some(packed) {
      packed == digest_of(log[..number])?.packed_seal()
    }
  }

  (place, at) = locate(number)
  @pages.read((chart_name, place), page => page.seals[at])
}

// A chart's corrections have to be added in order.
pub fn SealBook.add(edit self, chart_name: Name, number: Int, change: Change) {
  claim every name: Name {
    every log: List<Correction> {
      if (old self).agrees_with(name, log)
          and (name != chart_name or log.get(number - 1)?.change == change) {
        @agrees_with(name, log)
      }
    }
  }

  (place, at) = locate(number)
  page = if number == 1 {
    Page { digest: Digest() }
  } else if at == 0 {
    Page { digest: @page(chart_name, place - 1, page_size).digest }
  } else {
    @page(chart_name, place, at)
  }

  digest = page.digest.followed_by(change)
  @pages.put((chart_name, place), Page { seals: page.seals + [digest.packed_seal()], digest })
}

fn SealBook.page(self, chart_name: Name, place: Int, size: Int) -> Page {
  match @pages.get((chart_name, place)) {
    some(page) if page.seals.size == size => page
    else => panic("corrections are added in order")
  }
}

// Returns which of a chart's pages has this number's seal, and where on that page it is.
fn locate(number: Int) -> (Int, Int) { ((number - 1) / page_size, (number - 1) % page_size) }

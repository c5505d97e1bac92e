// Where each page is permitted to live.
//
// Memory is a row of main buckets, followed by as many overflow buckets. One hash of a page picks
// its main bucket, and further hashes pick its candidates among the overflow buckets. A choice
// number counts through the main bucket's frames, and then through each candidate's in turn.
import splitmix

part proofs/layout

pub const max_frames = 1 << 32

// A virtual address divided by the page size.
pub type Page = u64

pub type BucketCount = Int where 1 <= it <= max_frames
pub type MainFrames = Int where 1 <= it <= 65_536
pub type OverflowFrames = Int where 0 <= it <= 65_536
pub type CandidateCount = Int where 1 <= it <= 256

pub data Layout {
  buckets: BucketCount,             // of each kind
  main_frames: MainFrames,          // in one main bucket
  overflow_frames: OverflowFrames,  // in one overflow bucket
  candidates: CandidateCount,       // overflow buckets for each page
  seed: u64 = 0,
}

pub fn Layout.frame_count(self) -> Size { @overflow_area() + @buckets * @overflow_frames }

// The first frame of the first overflow bucket.
pub fn Layout.overflow_area(self) -> Size { @buckets * @main_frames }

pub fn Layout.choice_count(self) -> Size { @main_frames + @candidates * @overflow_frames }

// The first frame of the page's main bucket.
pub fn Layout.main_start(self, page: Page) -> Size {
  claim result + @main_frames <= @overflow_area()

  @bucket(page, 0) * @main_frames
}

// The first frame of one of the page's overflow buckets.
pub fn Layout.candidate_start(self, page: Page, candidate: Size) -> Size {
  require candidate < @candidates
  claim @overflow_area() <= result and result + @overflow_frames <= @frame_count()

  @overflow_area() + @bucket(page, 1 + candidate) * @overflow_frames
}

// A page's buckets are numbered from its main one, and its candidates follow.
pub spec fn Layout.bucket_start(self, page: Page, bucket: Size) -> Size {
  require bucket <= @candidates
  claim result + @bucket_size(bucket) <= @frame_count()

  if bucket == 0 { @main_start(page) } else { @candidate_start(page, bucket - 1) }
}

pub spec fn Layout.bucket_size(self, bucket: Size) -> Size {
  if bucket == 0 { @main_frames } else { @overflow_frames }
}

pub spec fn Layout.are_starts(self, page: Page, starts: [Int]) -> Bool {
  starts.size > @candidates
    and every bucket in 0..@candidates + 1 { starts[bucket] == @bucket_start(page, bucket) }
}

// Translates as the hardware would, from nothing but the page and its choice number.
pub fn Layout.frame_of(self, page: Page, choice: Size) -> Size {
  require choice < @choice_count()
  claim result < @frame_count()
  claim (result < @overflow_area()) == (choice < @main_frames)

  if choice < @main_frames { return @main_start(page) + choice }
  past_main = choice - @main_frames
  @candidate_start(page, past_main / @overflow_frames) + past_main % @overflow_frames
}

// The choice number for a slot of one of a page's overflow buckets.
pub fn Layout.overflow_choice(self, candidate: Size, slot: Size) -> Size {
  require candidate < @candidates, slot < @overflow_frames
  claim @main_frames <= result < @choice_count()
  claim (result - @main_frames) / @overflow_frames == candidate
  claim (result - @main_frames) % @overflow_frames == slot

  @main_frames + candidate * @overflow_frames + slot
}

// Applies one of a family of hash functions. The seed is mixed first, or neighboring seeds would
// give the same buckets to neighboring pages.
fn Layout.bucket(self, page: Page, function: Size) -> Size {
  claim result < @buckets

  salt = splitmix.mix(@seed) +% (u64(function) + 1) *% splitmix.increment
  Int(splitmix.mix(page +% salt).mul_high(u64(@buckets)))
}

// Buckets and their stamps are worked on in rows of this many, which fit in a vector.
pub const row_size = 8

// A page's main bucket and candidates, padded to whole rows.
pub inline fn Layout.start_count(self) -> Size { (1 + @candidates).round_up(row_size) }

// The same functions again for vector code, which can't branch, divide or multiply past 64 bits.
pub type Hashes {
  salt: u64,
  buckets: u64,
  main_frames: u64,
  overflow_frames: u64,
  overflow_area: u64,
  reciprocal: u64,  // 2^40 / overflow_frames, which is exact enough for any choice number
  pub readonly layout: ProofOnly<Layout>,
}
  claim @salt == splitmix.mix(@layout.seed) +% splitmix.increment
  claim @buckets == @layout.buckets and @overflow_area == @layout.overflow_area()
  claim @main_frames == @layout.main_frames and @overflow_frames == @layout.overflow_frames
  claim is_reciprocal(@reciprocal, max(@layout.overflow_frames, 1))

spec fn is_reciprocal(reciprocal: Int, divisor: Int) -> Bool {
  (reciprocal - 1) * divisor < 1 << 40 <= reciprocal * divisor
}

pub inline fn Layout.hashes(self) -> Hashes {
  claim result.layout == self

  Hashes {
    salt: splitmix.mix(@seed) +% splitmix.increment,
    buckets: u64(@buckets),
    main_frames: u64(@main_frames),
    overflow_frames: u64(@overflow_frames),
    overflow_area: u64(@overflow_area()),
    reciprocal: u64((1 << 40).ceil_div(max(@overflow_frames, 1))),
    layout: proof_only(self),
  }
}

// The result means nothing if the choice number is out of range.
pub inline fn Hashes.frame_of(self, page: Page, choice: u64) -> u64 {
  claim if choice < @layout.choice_count() { result == @layout.frame_of(page, Int(choice)) }

  past_main = choice -% @main_frames
  candidate = (past_main *% @reciprocal) >> 40
  proof if @main_frames <= choice < @layout.choice_count() {
    reciprocal_divides(past_main, @overflow_frames, @reciprocal)
  }

  is_main = choice < @main_frames
  slot = if is_main { choice } else { past_main -% candidate *% @overflow_frames }
  @start(page, if is_main { 0 } else { candidate +% 1 }) +% slot
}

// Finds the first frame of the page's main bucket, and then of each candidate.
pub inline fn Hashes.find_starts(self, page: Page, edit starts: [Int]) {
  proved require starts.size == @layout.start_count()
  claim @layout.are_starts(page, starts)

  for row in 0..starts.size / row_size {
    for k in 0..row_size {
      function = row_size * row + k
      starts[function] = Int.wrap(@start(page, u64(function)))
    }
  }
}

inline fn Hashes.start(self, page: Page, function: u64) -> u64 {
  claim if function <= @layout.candidates { result == @layout.bucket_start(page, Int(function)) }

  hash = splitmix.mix(page +% @salt +% function *% splitmix.increment)
  bucket = ((hash >> 32) *% @buckets +% (((hash & 0xffff_ffff) *% @buckets) >> 32)) >> 32
  proof halves_multiply(hash, @buckets)
  prove if function <= @layout.candidates { bucket == @layout.bucket(page, Int(function)) }
  size = if function == 0 { @main_frames } else { @overflow_frames }
  bucket *% size +% if function == 0 { 0 } else { @overflow_area }
}

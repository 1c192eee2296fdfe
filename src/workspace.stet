// The one block of memory that holds every table of every search, and then those for the chances.
//
// Tables that were allocated and freed in turn would overshoot the cap, because the allocator keeps
// freed blocks. This block only grows, and only as far as a search needs.
//
// While the cores survey different candidates, each has a small workspace of its own. That's its
// *quota*, and comes out of the same cap.

pub const word_bytes = 8

pub type Cores = Int where it >= 1

// A candidate that needs more than this takes long enough to have all the cores to itself. The
// allocator may keep a quota after it's freed, which is another reason for it to be small.
const max_quota = 512 << 10

const max_reserved = 64 << 20

// A search can't finish in a core's quota, so it has to be run again with the whole cap.
pub data OverQuota {}

// `cap` is in bytes, and so is `whole_cap`, which is the user's. They only differ in a quota. A
// search may divide its work among `cores`, which never changes its answer. A copy would double the
// memory, so there can't be one.
pub unique type Workspace {
  words: List<u64>,
  pub readonly cap: Int,
  pub readonly whole_cap: Int,
  pub readonly cores: Cores,
}
  claim @words.size * word_bytes <= @cap

pub fn Workspace.new(cap: Int, cores: Cores = 1) -> Workspace {
  require cap >= 0
  claim result.cap == cap

  Workspace { words: [], cap, whole_cap: cap, cores }
}

// Returns a workspace for each core, to use while this one is idle.
pub fn Workspace.quotas(self) -> List<Workspace> {
  claim @words.size * word_bytes + result.sum(quota => quota.cap) <= @cap

  cap = min((@cap - @words.size * word_bytes) / @cores, max_quota)
  var quotas = List<Workspace>()
  for count in 0..@cores {
    invariant quotas.sum(quota => quota.cap) == count * cap

    quotas.push(Workspace { words: [], cap, whole_cap: @whole_cap, cores: 1 })
  }

  quotas
}

pub fn Workspace.is_quota(self) -> Bool { @cap < @whole_cap }

// Returns how many words a search may plan for. That decides how far it looks.
pub fn Workspace.whole_capacity(self) -> Int { @whole_cap / word_bytes }

// Returns the most words that it can lend.
pub fn Workspace.capacity(self) -> Int { @cap / word_bytes }

// The words hold whatever the last search left in them.
pub fn Workspace.lend<R, E>(edit self, count: Size, use: fn(edit [u64]) -> R fails E) -> R {
  proved require count <= @capacity()
  claim @cap == old @cap

  if count > @words.size {
    // Room takes no memory until it's used, and a block that has to move leaves the old one behind.
    room = min(@cap, if count * word_bytes <= max_quota { max_quota } else { max_reserved })
    @words.reserve(max(room / word_bytes - @words.size, 0))
    @words.grow_to(count, 0)
  }

  use(edit @words[..count])
}

// Returns how many workers a job should have, if they share some words and each has `own` more.
// It's below 1 if the job doesn't fit.
pub fn Workspace.team(self, is_long: Bool, shared: Size, own: Size) -> Int {
  min(if is_long { @cores } else { 1 }, (@capacity() - shared) / own)
}

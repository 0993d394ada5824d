// Listens to a run before it's recorded, to find its loudest sample and the passages that recur.
import ./mixer { Mixer, Ringing, tile_size }
import ./passages { Note, Passages }
import ./voices { bytes_per_sample }

// The loudest sample is scaled to this, which is 1 dB below the most that 16 bits hold.
const full_level: F32 = 29_200.0

// These are about what a passage takes in the catalog, apart from its samples.
const entry_bytes = 64
const note_bytes = 8

// A passage that recurs is kept, once it has been mixed.
pub type Entry = heard_once | recurs | kept(at: Size)

pub data Catalog {
  peak: F32 = 0.0,
  entries: Map<List<Note>, Entry> = Map(),
  recurring_bytes: Size = 0,
  has_every_passage: Bool = true,
}

// Lists only as many passages as could be kept in `max_bytes`, but finds the peak of them all.
pub fn Catalog.new(mixer: Mixer, take run: Passages, max_bytes: Size) -> Catalog {
  var catalog = Catalog {}, bytes = 0
  run.each_remaining((_, notes) => {
    size = mixer.length(notes) * bytes_per_sample
    if edit catalog.entries.get(notes) is some(entry) {
      if entry is :heard_once { catalog.recurring_bytes += size }
      entry = :recurs
      return
    }

    catalog.peak = raise_peak(catalog.peak, mixer.ringing(notes), mixer.length(notes))
    bytes += size + entry_bytes + notes.size * note_bytes
    catalog.has_every_passage = bytes <= max_bytes
    if catalog.has_every_passage { catalog.entries[copy notes] = :heard_once }
  })

  catalog
}

// Returns what to scale the samples by, so that nothing is clipped.
pub fn Catalog.gain(self) -> F32 {
  if @peak > 0.0 { full_level / @peak } else { F32(0) }
}

// Sounds fade, so only the start of a loud passage has to be mixed.
fn raise_peak(peak: F32, ringing: [Ringing], length: Size) -> F32 {
  var highest = peak, tile = [F32(0); tile_size / 4]
  for at in 0..length by tile.size {
    if mixer.ceiling(ringing, at) <= highest { break }
    edit samples = tile.first_items(length - at)
    mixer.mix(ringing, at, edit samples)
    highest = max(highest, mixer.loudest(samples))
  }

  highest
}

// Checks that a file still holds the bytes that were replayed.
//
// A file that's overwritten during its replay would otherwise get a report on a mixture of two
// traces. Its size and time can't show that, since a write through a mapping may change neither.
// So each piece gets a fingerprint as it's decoded, and is read again once the replay has ended.
import cores
import ./fingerprint { Fingerprint }
import ./trace_reader { TraceFile }

// The pieces that have been replayed so far.
pub port type Pieces { fingerprint: Fingerprint = Fingerprint {} }

pub locked port Replayed = Pieces

pub fn Pieces.new() -> Pieces { Pieces {} }

// Batches have to be added in order, as their replay begins, and not as they're decoded. Then the
// pieces are always the file's first, up to any damage, and their count says which to read again.
internal fn Pieces.add(edit self, batch: Fingerprint) { @fingerprint.add(batch) }

internal fn Pieces.all(self) -> Fingerprint { @fingerprint }

// Fails unless the file still holds the pieces that were replayed.
pub fn confirm(file: TraceFile, core_count: Size) {
  (before, replayed) = (file.stat(), Replayed.all())
  read_again(file, replayed, core_count)

  // A write during that reading may have been to a part that it had passed.
  if file.stat() != before { read_again(file, replayed, core_count) }
}

fn read_again(file: TraceFile, replayed: Fingerprint, core_count: Size) {
  shares = cores.map(List.filled_by(core_count, core => core), core => {
    var share = Fingerprint {}, bytes = List<u8>()
    for piece in core..replayed.piece_count by core_count {
      share.add(file.fingerprint_of(piece, edit bytes))
    }

    share
  })

  var found = Fingerprint {}
  for share in shares { found.add(share) }
  if found != replayed { fail file.error(:changed) }
}

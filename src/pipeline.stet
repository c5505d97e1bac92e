// Passes a trace's batches through the stages of an experiment, on several cores.
//
// Each stage stays on one core, whose cache holds its tables. A core whose stage has nothing to do
// decodes another batch, so the cores with the lighter stages do most of the decoding.
import cores
import io
import tasks
import ./damage { BadTrace }
import ./experiment { Batch, Results, Role, Setup, Stage, first_role }
import ./meter { Counts }
import ./overwrites { Replayed }
import ./stamps { Stamp }
import ./trace_reader { TraceFile, usual_piece_bytes }
import ./traces { Format }

// Decoding gets this far ahead of the last stage, to ride out a core that's held up.
const max_batches = 32
const max_steps = 600_000

// Further cores would only decode, and would wait for the stages.
const max_cores = 8

const changed = tasks.Notify.new()

// What a stage's core waits on. The cores that have no stage share one.
fn work_for(role: Role?) -> tasks.Notify {
  changed.derive(if role is some(own) { Int(own) } else { Role.all.size })
}

type Job = decode(Size, Batch) | replay(Size, Batch) | stop

// The batches that no core is working on.
port type Queues {
  batch_count: Size?,  // it isn't known for a stream
  begun: Size = 0,     // batches are numbered from 0
  ended: Size = 0,
  step_count: Size = 0,             // in the batches that are under way
  access_count: Size = 0,           // in all that have been decoded
  waiting: List<Map<Size, Batch>>,  // for each stage
  spare: List<Batch> = [],
  results: Results = Results {},
}

locked port Board = Queues

fn Queues.new(batch_count: Size?) -> Queues {
  Queues { batch_count, waiting: List.filled(Role.all.size, Map()) }
}

// Returns none if the core has to wait. `next` is the number of the batch that its stage needs.
internal fn Queues.take_job(edit self, role: Role?, next: Size, can_decode: Bool) -> Job? {
  if role is some(own) and @waiting[Int(own)].swap_remove(next) is some(batch) {
    return :replay(next, batch)
  }

  if @batch_count == if role is none { @begun } else { next } { return :stop }
  has_room = @begun - @ended < max_batches and @step_count < max_steps
  if not can_decode or not has_room or @batch_count == @begun { return none }
  @begun += 1
  :decode(@begun - 1, @spare.pop() else Batch {})
}

internal fn Queues.add_decoded(edit self, number: Size, take batch: Batch) uses tasks {
  @access_count += batch.excerpt.access_count
  @step_count += batch.excerpt.step_count()
  if batch.is_last { @batch_count = number + 1 }
  @pass_on(number, batch, to: first_role)
}

// Hands a batch to a stage, or puts it aside once it has been through them all.
internal fn Queues.pass_on(edit self, number: Size, take batch: Batch, to: Role?) uses tasks {
  if to is some(role) {
    @waiting[Int(role)][number] = batch
    return work_for(role).wake_all()
  }

  @ended += 1
  @step_count -= batch.excerpt.step_count()
  @spare.push(batch)
  for role in Role.all { work_for(role).wake_all() }
  work_for(none).wake_all()
}

internal fn Queues.report(edit self, role: Role, counts: Counts) { @results.add(role, counts) }

// No proof follows the batches from core to core, so every run checks this.
fn Queues.is_all_counted(self) -> Bool {
  @batch_count == @ended
    and @results.hashed.accesses == @access_count
    and @results.conventional.accesses == @access_count
}

internal fn Queues.final_results(self) -> Results {
  if not @is_all_counted() { panic("a batch was lost, or was counted twice") }
  @results
}

// Replays a file, or standard input.
pub fn replay<S: Stamp>(
  path: Path?,
  format: Format,
  setup: Setup,
  piece_bytes: Size = usual_piece_bytes,
) -> Results {
  file = trace_reader.open_regular(path) else return replay_stream<S>(path, format, setup)
  replay_file<S>(TraceFile(file, format, piece_bytes), setup)
}

// Every core can read its own part of a file.
fn replay_file<S: Stamp>(file: TraceFile, setup: Setup) -> Results {
  core_count = min(cores.count(), max_cores)
  with Board = Queues(file.batch_count()), Replayed = overwrites.Pieces() {
    cores.each(max(core_count, Role.all.size), core => {
      var scratch = trace_reader.Scratch {}
      work<S>(
        setup,
        Role.all.get(core),
        can_decode: true,
        decode: (number, edit batch) => file.read(number, setup, edit scratch, edit batch),
        on_begin: batch => Replayed.add(batch.fingerprint),
      )
    }) catch BadTrace(problem) {
      // A mixture of two good traces can look damaged.
      overwrites.confirm(file, core_count)
      fail problem
    }

    overwrites.confirm(file, core_count)
    Board.final_results()
  }
}

// A stream gets a core of its own, so that no stage is held up while it waits for input.
fn replay_stream<S: Stamp>(path: Path?, format: Format, setup: Setup) -> Results {
  with Board = Queues(none) {
    cores.each(1 + Role.all.size, core => {
      if core > 0 {
        return work<S>(
          setup,
          Role.all[core - 1],
          can_decode: false,
          decode: (_, edit _batch) => {},
          on_begin: _ => {},
        )
      }

      var input = io.reader_or_stdin(path), scratch = trace_reader.Scratch {}
      work<S>(
        setup,
        none,
        can_decode: true,
        decode: (_, edit batch) => trace_reader.read_next(
          edit input,
          format,
          setup,
          edit scratch,
          edit batch,
        ),
        on_begin: _ => {},
      )
    })

    Board.final_results()
  }
}

// Does one core's jobs. `on_begin` gets each batch in order as it reaches the first stage, up to
// and including the first that's damaged.
fn work<S: Stamp>(
  setup: Setup,
  role: Role?,
  can_decode: Bool,
  decode: fn(Size, edit Batch) fails io.Error,
  on_begin: fn(Batch),
) {
  var stage = role.map(own => Stage<S>.new(setup, own))
  var next: Size = 0, lines_before: Size = 0
  while work_for(role).wait_for_item(() => Board.take_job(role, next, can_decode)) is :ok(job) {
    match take job {
      :decode(number, spare) => {
        var batch = spare
        decode(number, edit batch)
        Board.add_decoded(number, batch)
      }
      :replay(number, ready) => {
        var batch = ready
        if role == first_role { on_begin(batch) }

        // Batches are decoded in any order, so only a stage can tell which damage comes first.
        lines_before += batch.lines
        if batch.damage is some(damage) { fail BadTrace { damage, lines_before } }
        edit running = stage else panic("only a core with a stage replays")
        running.replay(edit batch)
        Board.pass_on(number, batch, to: running.role.next())
        next += 1
      }
      :stop => break
    }
  }

  if stage is some(ended) and ended.counts() is some(counts) { Board.report(ended.role, counts) }
}

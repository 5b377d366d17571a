// Draws random programs, a call at a time. It reads the model so that most calls make sense, but
// never says how one should end.

import handles { Field, Message, Process, Rights, Transfer, no_rights }
import random
import ./model { Holding, Model, PlainLayout, Right, listed, real_right }

pub type Call =
  | open(Process, Rights)
  | close(Holding)
  | exit(Process, u32)  // With the limit of the process that takes its place.
  | open_channel(Process, Int)
  | deliver(Process, Message, Process, DrawnLayout)
  | send(Holding, Message)
  | receive(Holding, DrawnLayout)
  | skip(Holding)
  | pass_on(Holding, Holding)

// What a receiver does with a message: take one of its handles out, or forward a slice.
pub type Use = take_handle(Int) | slice(Int, Int, Transfer)

// One layout, as the package is given it and as the model sees it.
pub data DrawnLayout { fields: List<Field> = [], plain: PlainLayout = PlainLayout {} }

// The calls by which a program moves messages. One with fewer of them tries each more often.
pub type Way = deliver | send | pass_on

pub type Program { rng: random.Rng, ways: List<Way> }

pub fn Program.new(seed: Int, ways: [Way]) -> Program { Program { rng: random.new(seed), ways } }

// Returns what one of the processes does next, which may be nothing.
pub fn Program.next_calls(edit self, model: Model) -> List<Call> {
  process = @any_process(model)
  if @ways.has(:pass_on) and @one_in(3) {
    from = @any_end(model, process) else return []
    on = @any_end(model, process) else return []
    return [:pass_on(from, on)]
  }

  if @ways.has(:send) and @one_in(2) {
    if @one_in(3) { return [:open_channel(process, @rng.below(4))] }
    return @reading_calls(model, @any_end(model, process) else return [])
  }

  match @rng.below(24) {
    0 => [:exit(process, @any_limit())]
    1..=3 => [:close(@rng.choice(model.holdings) else return [])]
    4..=11 => if model.room(process) > 0 { [:open(process, @most_of(Right.all))] } else { [] }
    else => [@deliver_or_send(model, process, @any_message(model, process))]
  }
}

pub fn Program.deliver_or_send(edit self, model: Model, sender: Process, message: Message) -> Call {
  if @ways.has(:send) and not @one_in(3) and @any_end(model, sender) is some(via) {
    return :send(via, message)
  }

  :deliver(sender, message, @any_process(model), @any_layout(message))
}

// With no message to fit a layout to, it tries both calls.
fn Program.reading_calls(edit self, model: Model, via: Holding) -> List<Call> {
  letter = model.peek(via) catch _ { return [:skip(via), :receive(via, DrawnLayout {})] }
  if @one_in(8) { [:skip(via)] } else { [:receive(via, @any_layout(letter.sent))] }
}

// How many times a receiver uses a message before it discards it.
pub fn Program.use_count(edit self) -> Int { @rng.below(3) }

// Returns a use of a message that has this many bytes and handles.
pub fn Program.any_use(edit self, size: Int, handle_count: Int) -> Use? {
  if @one_in(2) {
    return if handle_count == 0 { none } else { :take_handle(@rng.below(handle_count)) }
  }

  start = if @one_in(2) { 0 } else { @rng.below(size + 1) }
  end = size - if @one_in(2) { 0 } else { @rng.below(size - start + 1) }
  :slice(start, end, @any_transfer())
}

pub fn Program.any_limit(edit self) -> u32 { u32(2 + @rng.below(8)) }

fn Program.one_in(edit self, n: Int) -> Bool { @rng.below(n) == 0 }

fn Program.any_process(edit self, model: Model) -> Process {
  model.peers[@rng.below(model.peers.size)].process
}

fn Program.any_transfer(edit self) -> Transfer {
  if @one_in(3) { :duplicate } else { :move }
}

// Returns most of these rights.
fn Program.most_of(edit self, rights: [Right]) -> Rights {
  var chosen = no_rights
  for right in rights {
    if not @one_in(8) { chosen = chosen.plus(real_right(right)) }
  }

  chosen
}

// Returns one of a process's handles, which is usually to an end.
fn Program.any_end(edit self, model: Model, process: Process) -> Holding? {
  is_any_kind = @one_in(16)
  own = model.held_by(process).filter(h => is_any_kind or model.ends.has(h.resource))
  @rng.choice(own)
}

// Builds a message that's usually right. Its data is made of numbers that handles have too.
fn Program.any_message(edit self, model: Model, sender: Process) -> Message {
  var message = Message {}
  own = model.held_by(sender).map(h => h.handle)
  for _ in 0..@rng.below(6) {
    message.add_bytes(u32(@rng.below(4)).le_bytes()[..@rng.below(5)])
    choices = if @one_in(16) { copy model.ever_seen } else { copy own }
    handle = @rng.choice(choices) else continue
    wanted = if @one_in(16) { Right.all.list() } else { listed(handle.rights) }
    message.add_handle(handle, @any_transfer(), @most_of(wanted))
  }

  if @one_in(6) and not message.entries.is_empty() {
    index = @rng.below(message.entries.size)
    message.entries[index].offset += @rng.below(17) - 8
  }

  message
}

fn Program.any_ranges(edit self) -> List<Field> {
  if @one_in(2) { return [Field { start: 0, end: 1000 }] }
  List.filled_by(@rng.below(4), _ => {
    start = @rng.below(20)
    Field { start, end: start + @rng.below(16) }
  })
}

// Half of the layouts have arrays of slots too, which often start where the message has a handle.
fn Program.any_layout(edit self, message: Message) -> DrawnLayout {
  ranges = @any_ranges()
  var layout = DrawnLayout { fields: ranges, plain: PlainLayout { ranges } }
  if @one_in(2) { return layout }
  for _ in 0..=@rng.below(3) {
    entry = if @one_in(3) { none } else { @rng.choice(message.entries) }
    start = if entry is some(chosen) and chosen.offset >= 0 {
      chosen.offset
    } else {
      @rng.below(32)
    }

    count = @rng.below(4)
    layout.fields.push(if count == 1 { Field.at(start) } else { Field.array(start, count) })
    layout.plain.ranges.push(Field { start, end: start + 4 * count })
    for index in 0..count { layout.plain.slots.push(start + 4 * index) }
  }

  @rng.shuffle(edit layout.fields)
  layout
}

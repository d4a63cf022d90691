// Finds everything that's live, starting from the controller, and records why.
//
// A method needs two things: a live message, and a live class that answers that message with it.
// They may turn up in either order, so whichever comes second finds the method waiting.
import ./dispatch { Dispatch }
import ./image { ClassId, Image, Link, MessageId, MethodId, ObjectId }
import ./rows { Entry, Grouping, Rows }
import ./rules { is_complete, is_reason, receives }

part proofs/mark

// A message is live if it may be sent, and a class is live if it may have an instance.
pub type Thing = message(MessageId) | class(ClassId) | method(MethodId) | object(ObjectId)

pub type Actor = controller | method(MethodId)

pub type Cause =
  | sent_by(Actor)
  | built_by(Actor)
  | created_by(Actor)
  | called_by(Actor)
  | used_by(Actor)
  | held_by(ObjectId)
  | class_of(ObjectId)
  | received_by(ClassId)  // which answers the method's live message with it

pub data Step { thing: Thing, cause: Cause }
pub type StepId = index of Marks.steps

pub type Marks {
  pub readonly source: ProofOnly<Image>,
  // A step for each live thing. Whatever its cause relies on has an earlier step.
  pub readonly steps: List<Step> = [],
  messages: SideTable<MessageId, StepId?>,
  classes: SideTable<ClassId, StepId?>,
  methods: SideTable<MethodId, StepId?>,
  objects: SideTable<ObjectId, StepId?>,
  receivers: SideTable<MethodId, ClassId?>,
}
  claim @source.is_well_formed()
  claim @messages.items.size == @source.messages.size
    and @classes.items.size == @source.classes.size
  claim @methods.items.size == @receivers.items.size == @source.methods.size
  claim @objects.items.size == @source.objects.size

  // The tables are an index of the steps, and nothing has two steps.
  claim every index, step in @steps { @rank(step.thing) == index }
  claim every thing: Thing {
    if @has(thing) {
      @rank(thing) < @steps.size and @steps[@rank(thing)].thing == thing
    }
  }
  claim @steps.size
    == marked_count(@messages.items)
      + marked_count(@classes.items)
      + marked_count(@methods.items)
      + marked_count(@objects.items)

  // Each reason is true, and relies only on earlier steps, so it leads back to the controller.
  claim every index, step in @steps {
    is_reason(@source, step.thing, step.cause, other => 0 <= @rank(other) < index)
  }
  claim every method, receiver in @receivers.items {
    if receiver is some(class) {
      @has(:class(class)) and receives(@source, Int(class), method)
    }
  }

spec fn marked_count(table: [StepId?]) -> Int { table.count(step => step is not none) }

// The position of a thing's step, or -1 if it has none.
pub spec fn Marks.rank(self, thing: Thing) -> Int {
  entry = match thing {
    :message(id) => @messages.items.get(Int(id))
    :class(id) => @classes.items.get(Int(id))
    :method(id) => @methods.items.get(Int(id))
    :object(id) => @objects.items.get(Int(id))
  }

  if entry is some(some(step)) { Int(step) } else { -1 }
}

pub spec fn Marks.has(self, thing: Thing) -> Bool { @rank(thing) >= 0 }

// Returns none if the thing isn't live.
pub inline fn Marks.step_of(self, thing: Thing) -> StepId? {
  match thing {
    :message(id) => @messages[id]
    :class(id) => @classes[id]
    :method(id) => @methods[id]
    :object(id) => @objects[id]
  }
}

pub inline fn Marks.is_live(self, thing: Thing) -> Bool { @step_of(thing) is not none }

// Returns the first live class that answers with this method, whether or not its message is live.
pub fn Marks.receiver_of(self, method: MethodId) -> ClassId? { @receivers[method] }

pub fn mark(source: Image) -> Marks {
  proved require source.is_well_formed()
  claim never panics
  claim terminates
  claim identical(result.source, source)

  // Nothing that's needed is left out.
  claim is_complete(source, thing => result.has(thing))
  claim result.has_all_receivers()

  var marks = Marks {
    source: proof_only(source),
    messages: SideTable.filled(source.messages, none),
    classes: SideTable.filled(source.classes, none),
    methods: SideTable.filled(source.methods, none),
    objects: SideTable.filled(source.objects, none),
    receivers: SideTable.filled(source.methods, none),
  }

  var dispatch = Dispatch(source)
  implementors = implementors_in(source)

  // The steps are the work queue too. Taking them in order keeps the explanations short.
  marks.follow_links(:controller, source.roots)
  var done = 0
  while done < marks.steps.size {
    invariant every method in dispatch.returned { marks.has_receiver(Int(method)) }
    invariant marks.has_followed(done)
    decreases source.thing_count() - done

    prove rules.exists(source, marks.steps[done].thing)
    match marks.steps[done].thing {
      :message(id) => marks.follow_message(implementors.row(Int(id)))
      :class(id) => marks.follow_class(source, edit dispatch, id)
      :method(id) => marks.follow_links(:method(id), source.links.row(Int(id)))
      :object(id) => marks.follow_object(source, id)
    }

    done += 1
  }

  marks
}

// Returns a row of methods for each message.
fn implementors_in(source: Image) -> Rows<MethodId> {
  proved require source.is_well_formed()
  claim result.row_count() == source.messages.size
  claim every message in 0..source.messages.size {
    every id: MethodId {
      result.at(message).has(id)
        == (Int(id) < source.methods.size and Int(source.methods[id].message) == message)
    }
  }

  spec entries = range_list(0, source.methods.size).map(index => implementor(source, index))
  var grouping = Grouping<MethodId>(source.messages.size, proof_only(entries))
  for pass in 0..2 {
    invariant grouping.is_placing == (pass == 2) and grouping.ends.size == source.messages.size
    invariant grouping.given == if pass == 0 { 0 } else { entries.size }

    if pass == 1 { grouping.start_placing(MethodId(0)) }
    for id: MethodId, method in source.methods {
      grouping.add(Entry { row: u32(method.message), item: id })
    }
  }

  grouping.finish()
}

spec fn implementor(source: Image, index: Int) -> Entry<MethodId> {
  if not 0 <= index < min(source.methods.size, image.max_things) {
    return Entry { row: 0, item: MethodId(0) }
  }

  Entry { row: u32(source.methods[index].message), item: MethodId(index) }
}

// The first cause that's found is the one that's kept.
inline fn Marks.reach(edit self, thing: Thing, cause: Cause) {
  proved require rules.exists(@source, thing)
  proved require is_reason(@source, thing, cause, other => @has(other))
  claim never panics
  claim @has(thing) and @extends(old self)

  if @is_live(thing) { return }

  step = StepId(@steps.size)
  @steps.push(Step { thing, cause })
  match thing {
    :message(id) => @messages[id] = step
    :class(id) => @classes[id] = step
    :method(id) => @methods[id] = step
    :object(id) => @objects[id] = step
  }
}

// Wakes the methods that had a receiver, and were waiting for their message.
fn Marks.follow_message(edit self, implementors: [MethodId]) {
  proved require every id in implementors {
    Int(id) < @source.methods.size and @has(:message(@source.methods[id].message))
  }

  claim @extends(old self)
  claim every id in implementors {
    if @has_receiver(Int(id)) { @has(:method(id)) }
  }

  for method in implementors {
    if @receivers[method] is some(class) { @reach(:method(method), :received_by(class)) }
  }
}

// Wakes the methods whose messages are live, and were waiting for a receiver.
fn Marks.follow_class(edit self, source: Image, edit dispatch: Dispatch, class: ClassId) {
  proved require identical(@source, source) and dispatch.is_for(source) and @has(:class(class))
  proved require every method in dispatch.returned { @has_receiver(Int(method)) }
  claim @extends(old self) and @woke_new_receivers(old self) and dispatch.is_for(source)
  claim every method in dispatch.returned { @has_receiver(Int(method)) }
  claim @has_receivers_for(class)

  answers = dispatch.new_answers(proof_only(source), class)
  for at, method in answers {
    invariant @extends(old self) and @woke_new_receivers(old self)
    invariant every id in answers[..at] { @has_receiver(Int(id)) }

    if @receivers[method] is not none { continue }
    @receivers[method] = class
    if @is_live(:message(source.methods[method].message)) {
      @reach(:method(method), :received_by(class))
    }
  }
}

fn Marks.follow_links(edit self, actor: Actor, links: [Link]) {
  proved require links == rules.links_of(@source, actor)
  proved require rules.is_active(actor, thing => @has(thing))
  claim @extends(old self)
  claim every link in links { @has(rules.target_of(link)) }

  for at, link in links {
    invariant @extends(old self) and every done in links[..at] { @has(rules.target_of(done)) }

    match link {
      :sends(message) => @reach(:message(message), :sent_by(actor))
      :builds(message) => @reach(:message(message), :built_by(actor))
      :creates(class) => @reach(:class(class), :created_by(actor))
      :calls(method) => @reach(:method(method), :called_by(actor))
      :uses(object) => @reach(:object(object), :used_by(actor))
    }
  }
}

fn Marks.follow_object(edit self, source: Image, holder: ObjectId) {
  proved require identical(@source, source) and @has(:object(holder))
  claim @extends(old self)
  claim rules.has_targets(source, :object(holder), thing => @has(thing))

  @reach(:class(source.objects[holder].class), :class_of(holder))
  slots = source.slots.row(Int(holder))
  for slot in slots {
    invariant @extends(old self) and @has(:class(source.objects[holder].class))

    match slot {
      :object(object) => @reach(:object(object), :held_by(holder))
      :message(message) => @reach(:message(message), :held_by(holder))
      :nil | :number(_) => {}
    }
  }
}

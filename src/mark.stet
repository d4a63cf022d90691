// Finds everything that's live, starting from the controller, and records why.
//
// A method needs two things: a live message, and a live class that answers that message with it.
// They may turn up in either order, so whichever comes second finds the method waiting.
import ./dispatch { Dispatch }
import ./image { ClassId, Image, Link, MessageId, MethodId, ObjectId }
import ./rows { Rows }

// A message is live if it may be sent, and a class is live if it may have an instance.
pub type Thing = message(MessageId) | class(ClassId) | method(MethodId) | object(ObjectId)

pub type Actor = controller | method(MethodId)

pub type Cause =
  | sent_by(Actor)
  | built_by(Actor)
  | created_by(Actor)
  | called_by(Actor)
  | used_by(Actor)
  | held_by(ObjectId)
  | class_of(ObjectId)
  | received_by(ClassId)  // which answers the method's live message with it

pub data Step { thing: Thing, cause: Cause }
pub type StepId = index of Marks.steps

pub type Marks {
  // A step for each live thing. Whatever its cause relies on has an earlier step.
  pub readonly steps: List<Step> = [],
  messages: SideTable<MessageId, StepId?>,
  classes: SideTable<ClassId, StepId?>,
  methods: SideTable<MethodId, StepId?>,
  objects: SideTable<ObjectId, StepId?>,
  receivers: SideTable<MethodId, ClassId?>,
}

// Returns none if the thing isn't live.
pub inline fn Marks.step_of(self, thing: Thing) -> StepId? {
  match thing {
    :message(id) => @messages[id]
    :class(id) => @classes[id]
    :method(id) => @methods[id]
    :object(id) => @objects[id]
  }
}

pub inline fn Marks.is_live(self, thing: Thing) -> Bool { @step_of(thing) is not none }

// Returns the first live class that answers with this method, whether or not its message is live.
pub fn Marks.receiver_of(self, method: MethodId) -> ClassId? { @receivers[method] }

pub fn mark(source: Image) -> Marks {
  proved require source.is_well_formed()

  var marks = Marks {
    messages: SideTable.filled(source.messages, none),
    classes: SideTable.filled(source.classes, none),
    methods: SideTable.filled(source.methods, none),
    objects: SideTable.filled(source.objects, none),
    receivers: SideTable.filled(source.methods, none),
  }

  var dispatch = Dispatch(source)
  implementors = rows.grouped(source.messages.size, List.filled_by(source.methods.size, index => {
    rows.Entry { row: u32(source.methods[index].message), item: MethodId(index) }
  }))

  // The steps are the work queue too. Taking them in order keeps the explanations short.
  marks.follow_links(:controller, source.roots)
  var done = 0
  while done < marks.steps.size {
    match marks.steps[done].thing {
      :message(id) => marks.follow_message(implementors.row(Int(id)))
      :class(id) => marks.follow_class(source, edit dispatch, id)
      :method(id) => marks.follow_links(:method(id), source.links.row(Int(id)))
      :object(id) => marks.follow_object(source, id)
    }

    done += 1
  }

  marks
}

// The first cause that's found is the one that's kept.
inline fn Marks.reach(edit self, thing: Thing, cause: Cause) {
  if @is_live(thing) { return }

  step = StepId(@steps.size)
  @steps.push(Step { thing, cause })
  match thing {
    :message(id) => @messages[id] = step
    :class(id) => @classes[id] = step
    :method(id) => @methods[id] = step
    :object(id) => @objects[id] = step
  }
}

// Wakes the methods that had a receiver, and were waiting for their message.
fn Marks.follow_message(edit self, implementors: [MethodId]) {
  for method in implementors {
    if @receivers[method] is some(class) { @reach(:method(method), :received_by(class)) }
  }
}

// Wakes the methods whose messages are live, and were waiting for a receiver.
fn Marks.follow_class(edit self, source: Image, edit dispatch: Dispatch, class: ClassId) {
  require Int(class) < source.classes.size
  proved require dispatch.is_for(source)

  for method in dispatch.new_answers(proof_only(source), class) {
    if @receivers[method] is not none { continue }
    @receivers[method] = class
    if @is_live(:message(source.methods[method].message)) {
      @reach(:method(method), :received_by(class))
    }
  }
}

fn Marks.follow_links(edit self, actor: Actor, links: [Link]) {
  for link in links {
    match link {
      :sends(message) => @reach(:message(message), :sent_by(actor))
      :builds(message) => @reach(:message(message), :built_by(actor))
      :creates(class) => @reach(:class(class), :created_by(actor))
      :calls(method) => @reach(:method(method), :called_by(actor))
      :uses(object) => @reach(:object(object), :used_by(actor))
    }
  }
}

fn Marks.follow_object(edit self, source: Image, holder: ObjectId) {
  @reach(:class(source.objects[holder].class), :class_of(holder))
  for slot in source.slots.row(Int(holder)) {
    match slot {
      :object(object) => @reach(:object(object), :held_by(holder))
      :message(message) => @reach(:message(message), :held_by(holder))
      :nil | :number(_) => {}
    }
  }
}

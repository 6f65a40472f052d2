// Forms for typing exact weights and measurements.
import ./plan {
  Hull, Length, NeededMm, Object, Offset, Plan, Pupil, Roof, Situation, Spot, Thing, Weight,
}
import ./wording { Metres, metres }

pub table Label | title: Str         | unit: Str {
  called        | "Name"             | ""
  weight        | "Weight"           | "kg"
  height        | "Height"           | "m from the deck up to its centre of weight"
  along         | "From stern"       | "m"
  across        | "To starboard"     | "m from the centreline, or minus for port"
  length        | "Length"           | "m along the boat"
  width         | "Width"            | "m across the boat"
  depth         | "Depth"            | "m from the bottom up to the deck"
  centre_height | "Centre of weight" | "m above the bottom"
}

pub type Subject = hull | roof | thing(Thing, Situation)

// A field that's left blank keeps its `current` value.
pub data Field { label: Label, current: Text, typed: Text = "" }
pub data Form { subject: Subject, title: Text, fields: List<Field>, problem: Text = "" }

pub data BadEntry { message: Text }

pub fn of_hull(hull: Hull) -> Form {
  fields: List<Field> = [
    weight_field(hull.weight),
    distance_field(:depth, hull.depth),
    distance_field(:centre_height, hull.centre_height),
  ]
  Form {
    subject: :hull,
    title: "The bare hull",
    fields: fields + size_fields(hull.length, hull.beam),
  }
}

pub fn of_roof(roof: Roof) -> Form {
  fields = load_fields(roof.weight, roof.height, roof.at) + size_fields(roof.length, roof.width)
  Form { subject: :roof, title: "The roof, with its posts", fields }
}

pub fn of_thing(boat: Plan, thing: Thing, situation: Situation) -> Form {
  (subject, name) = (Subject.thing(thing, situation), wording.thing_name(boat, thing))
  match thing {
    :object(index) => {
      object = boat.objects[index]
      var fields = load_fields(object.weight, object.height, object.at)
        + size_fields(object.length, object.width)
      fields.push(Field { label: :called, current: object.name })
      Form { subject, title: name, fields }
    }
    :pupil(index) => {
      pupil = boat.pupils[index]
      fields = load_fields(pupil.weight, pupil.height, pupil.spot(situation))
      Form { subject, title: "{name}, during {situation.name}", fields }
    }
  }
}

fn load_fields(weight: Int, height: Int, at: Spot) -> List<Field> {
  [
    weight_field(weight),
    distance_field(:height, height),
    distance_field(:along, at.along),
    distance_field(:across, at.across),
  ]
}

fn size_fields(length: Int, width: Int) -> List<Field> {
  [distance_field(:length, length), distance_field(:width, width)]
}

fn weight_field(weight: Int) -> Field { Field { label: :weight, current: "{weight}" } }

fn distance_field(label: Label, centimetres: Int) -> Field {
  Field { label, current: metres(centimetres) }
}

// Returns the plan with the form's entries, or else notes the problem and returns none.
pub fn Form.submit(edit self, boat: Plan) -> Plan? {
  claim if result is some(changed) { edits_only(boat, changed, old @subject) }

  var changed = boat
  @apply(edit changed) catch e {
    @problem = match e {
      BadEntry(entry) => entry.message
      plan.Misfit(misfit) => wording.misfit_text(boat, misfit)
    }

    return none
  }

  changed
}

fn Form.apply(self, edit boat: Plan) {
  weight = @weight()
  match @subject {
    :hull => boat.set_hull(Hull {
      weight,
      depth: @length(:depth),
      centre_height: @length(:centre_height),
      length: @length(:length),
      beam: @length(:width),
    })
    :roof => boat.set_roof(Roof {
      weight,
      height: @length(:height),
      at: @spot(),
      length: @length(:length),
      width: @length(:width),
    })
    :thing(:object(index), _) => boat.set_object(index, Object {
      kind: boat.objects[index].kind,
      weight,
      height: @offset(:height),
      at: @spot(),
      length: @length(:length),
      width: @length(:width),
      name: @name(),
    })
    :thing(:pupil(index), situation) => {
      pupil = Pupil { ..boat.pupils[index], weight, height: @length(:height) }
      boat.set_pupil(index, pupil.moved(situation, @spot()))
    }
  }
}

fn Form.entry(self, label: Label) -> Str {
  field = @fields.first_where(each => each.label == label)
    else panic("a form has the fields that it reads")
  if field.typed.is_blank() { field.current } else { field.typed.trim() }
}

fn Form.name(self) -> Text {
  name = @entry(:called)
  if not plan.is_name(name) { fail BadEntry { message: "The name can't be printed." } }
  name
}

fn Form.weight(self) -> Weight {
  if @entry(:weight).to_int() is some(weight) and 1 <= weight <= plan.max_weight { return weight }
  fail BadEntry {
    message: "Weight must be whole kilograms, from 1 to {plan.max_weight.with_commas()}.",
  }
}

fn Form.length(self, label: Label) -> Length { Length(@centimetres(label, 1)) }
fn Form.offset(self, label: Label) -> Offset { Offset(@centimetres(label, -plan.max_length)) }
fn Form.spot(self) -> Spot { Spot { along: @offset(:along), across: @offset(:across) } }

fn Form.centimetres(self, label: Label, least: Int) -> Int {
  if Metres.read(@entry(label)) is some(distance) and least <= distance.units <= plan.max_length {
    return distance.units
  }

  range = "{metres(least)} to {metres(plan.max_length)}"
  fail BadEntry {
    message: "{label.title} must be metres, from {range}, with two decimals at most.",
  }
}

// Reads the least clearance. Unlike a form's field, a blank one means that there's none.
pub fn read_needed(typed: Str) -> NeededMm? {
  if typed.is_blank() { return none }
  if typed.trim().to_int() is some(millimetres) and 0 <= millimetres <= plan.max_needed_mm {
    return millimetres
  }

  fail BadEntry { message: "It must be whole millimetres, from 0 to {plan.max_needed_mm}." }
}

// A form changes only its own subject. An object keeps its kind, and a pupil their other two spots.
pub spec fn edits_only(before: Plan, after: Plan, subject: Subject) -> Bool {
  match subject {
    :hull => plan.keeps_things(before, after) and after.roof == before.roof
    :roof => plan.keeps_things(before, after) and after.hull == before.hull
    :thing(:object(index), _) => plan.changes_only(before, after, :object(index))
      and after.objects[index].kind == before.objects[index].kind
    :thing(:pupil(index), situation) => plan.changes_only(before, after, :pupil(index))
      and plan.keeps_other_spots(before.pupils[index], after.pupils[index], situation)
  }
}

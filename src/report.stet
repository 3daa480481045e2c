// Writes a plan out for the crew.
import printf
import unicode
import ./job { Dimensions, Item }
import ./placement { Placement }
import ./plan { LeftOut, Plan }

type Centimeters = Decimal(1)
type Kilograms = Decimal(3)

pub fn render(plan: Plan) -> Text {
  var sections: List<Text> = [verdict(plan) + totals(plan)]
  if not plan.is_complete() { sections.push(left_out_section(plan)) }
  if not plan.load.is_empty() {
    sections.push(loading_section(plan))
    sections.push(unloading_section(plan))

    // The end is all that a terminal shows of a long plan.
    if not plan.is_complete() { sections.push(verdict(plan)) }
  }

  sections.join("\n")
}

fn verdict(plan: Plan) -> Text {
  if plan.is_complete() {
    return "COMPLETE PLAN: {pieces(plan.load.size)} loaded, none left out.\n"
  }

  missing = plan.left_out.sum(left => Int(left.count))
  "PARTIAL PLAN: {pieces(plan.load.size)} loaded, {missing.with_commas()} NOT LOADED.\n"
}

fn totals(plan: Plan) -> Text {
  truck = plan.job.truck
  volume = plan.load.sum(piece => piece.item.dimensions.volume())
  "The load weighs {kilograms(load_weight(plan))} of the {kilograms(truck.weight_limit)} allowed, "
    + "and fills {volume * 100 / truck.free_volume()}% of the space.\n"
}

fn left_out_section(plan: Plan) -> Text {
  var rows: List<List<Text>> = [headings(["Pieces", "Item", "Stop", "Reason"])]
  for left in plan.left_out {
    count = "{left.count} of {left.item.count}"
    rows.push([count, left.item.name, stop_name(plan, left.item), explain(plan, left)])
  }

  "NOT LOADED\n" + unicode.format_table(rows, [])
}

fn explain(plan: Plan, left: LeftOut) -> Text {
  truck = plan.job.truck
  weight = kilograms(left.item.weight)
  match left.reason {
    :too_large => "at {size(left.item.dimensions)} cm, it's too large for the truck any way up"
    :too_large_unless_tipped => "it only fits the truck in an orientation that isn't allowed"
    :too_heavy => "at {weight}, it's over the truck's weight limit by itself"
    :too_large_for_door => "it won't go through the door in any way that it could be placed"
    :over_weight_limit => "it weighs {weight}, and the truck can only take {kilograms(truck.weight_limit - load_weight(plan))} more"
    :no_room => "no space that's left is large enough"
    :unsteady => "no spot was found with a firm enough base for it"
    :would_crush => "in each firm spot that was found, it would crush something below"
    :blocked => "in each spot found that could bear it, it would block something or be blocked"
    :shut_in => "a spot was found under or behind other pieces, but no way to work it into the load"
  }
}

fn loading_section(plan: Plan) -> Text {
  var rows: List<List<Text>> = [
    headings(["#", "Item", "Stop", "Cab", "Left", "Floor", "Size", "Way up", "Rests on"]),
  ]

  for at, piece in plan.load {
    rows.push([
      "{at + 1}",
      piece.item.name,
      stop_name(plan, piece.item),
      centimeters(piece.block.x.start),
      centimeters(piece.block.y.start),
      centimeters(piece.block.z.start),
      size(piece.block.extent()),
      piece.orientation.label,
      supports(plan, piece),
    ])
  }

  "LOADING ORDER\n"
    + "Cab, Left and Floor are the cm from the cab wall, the left wall (facing the cab) and the floor.\n"
    + "Size is in cm as placed: along the truck x across it x high.\n"
    + unicode.format_table(rows, [:right, :left, :left, :right, :right, :right])
}

fn supports(plan: Plan, piece: Placement) -> Text {
  if piece.block.z.start == 0 { return "floor" }
  fixtures = plan.job.truck.fixtures.filter(fixture => piece.block.rests_on(fixture.block))
  numbers = numbers_where(plan, lower => piece.block.rests_on(lower.block))
  (fixtures.map(fixture => fixture.name) + numbers).join(", ")
}

fn numbers_where(plan: Plan, is_wanted: fn(Placement) -> Bool) -> List<Text> {
  var numbers = List<Text>()
  for at, piece in plan.load {
    if is_wanted(piece) { numbers.push("#{at + 1}") }
  }

  numbers
}

// A stop's pieces are together in the loading order, so they come off as one run.
fn unloading_section(plan: Plan) -> Text {
  var section = "UNLOADING ORDER\n"
  for stop, name in plan.job.stops {
    first = plan.load.find_where(piece => piece.item.stop == stop)
    last = plan.load.find_last_where(piece => piece.item.stop == stop)
    run = match (first, last) {
      (some(low), some(high)) => if low == high {
        "#{low + 1}"
      } else {
        "#{high + 1} down to #{low + 1}"
      }
      else => "nothing"
    }

    section.add("{stop + 1}. {printf.replace_control_chars(name)}: {run}\n")
    marked = numbers_where(plan, piece => piece.item.stop == stop and piece.item.is_last_on)
    if not marked.is_empty() { section.add("   First off: {marked.join(", ")}\n") }

    lifted = numbers_where(plan, piece => piece.item.stop == stop and plan.is_lift(piece))
    if not lifted.is_empty() {
      section.add("   Lift out over lower freight that stays aboard: {lifted.join(", ")}\n")
    }
  }

  section
}

fn headings(names: [Str]) -> List<Text> { names.map(name => Text(name)) }

fn load_weight(plan: Plan) -> Int { plan.load.sum(piece => Int(piece.item.weight)) }

fn stop_name(plan: Plan, item: Item) -> Text { plan.job.stops[item.stop] }

fn pieces(count: Int) -> Text { count.with_noun("piece", "pieces") }

fn size(box: Dimensions) -> Text {
  "{centimeters(box.length)} x {centimeters(box.width)} x {centimeters(box.height)}"
}

fn centimeters(millimeters: Int) -> Text {
  Centimeters.units(millimeters).text().without_trailing_zeros()
}

fn kilograms(grams: Int) -> Text {
  "{Kilograms.units(grams).text().without_trailing_zeros()} kg"
}

// Searches for a plan that fits a forecast, by putting its rules to the solver.
//
// There are three kinds of choice. One is whether a child has reached a stage, for each week in
// which the leeway leaves that open. Another is which of a stage's rooms the child uses, until a
// booking names one. The last, if the forecast allows extra adults, is how many of them each room
// gets on each day.
import time { Date }
import ./adults { Shortage, assignments_for }
import ./calendar { age_in_months }
import ./centers { Ages, Headcount }
import ./children { Child }
import ./forecast { Forecast, Plan }
import ./solver { Condition, Lesson, Solver, no, yes }
import ./supplies { Demand, Supply }

// This keeps what every search needs, since a center is searched for many different starts.
pub type Planner {
  pub readonly forecast: Forecast,
  stages: List<Stage>,
  needs: List<Need>,  // One for each of the forecast's children.
  max_dead_ends: Size,
  lesson: Lesson,
  unlimited_rooms: List<Size> = [],
}

type Stage { ages: Ages, rooms: List<Size> }

type Need {
  attendance: List<u8>,   // By week. Bit n is set if the child comes on that week's nth open day.
  windows: List<Window>,  // By stage.
  present_room: Size?,
  later_rooms: List<Size?>,  // By week.
  first_try: List<Size>,     // By week, the room that the search tries first.
}

// The child can't have reached the stage before week `earliest`, and has to have by week `latest`.
type Window { earliest: Size, latest: Size }

// What came of one or more searches. It isn't complete if one that gave up leaves it in doubt.
pub trait Outcome { is_complete(self) -> Bool }

pub type Search = found(Plan) | impossible | gave_up

pub Search is Outcome {
  fn is_complete(self) -> Bool { self is not :gave_up }
}

// The best answer that some searches came to. It's true either way, but if it isn't complete then
// one of them gave up, and there may be a better one.
pub data Best<T> { value: T, is_complete: Bool }

pub const usual_max_dead_ends = 100_000

pub fn Planner.new(forecast: Forecast, max_dead_ends: Size, lesson: Lesson = :clause) -> Planner {
  var stages = forecast.center.stages().map(ages => Stage { ages, rooms: [] })
  for edit stage in stages {
    for at, room in forecast.center.rooms {
      if room.ages == stage.ages { stage.rooms.push(at) }
    }
  }

  var planner = Planner { forecast, stages, needs: [], max_dead_ends, lesson }
  for at, child in forecast.children { planner.needs.push(planner.need_of(child, at)) }
  planner
}

pub fn Planner.add(edit self, child: Child) {
  @needs.push(@need_of(child, @needs.size))
  @forecast.children.push(child)
}

pub fn Planner.allow_extra_adults(edit self, max_adults: Headcount) {
  @forecast.max_extra_adults = max_adults
}

// Makes the attempt, and if it isn't complete, may make it again by a stronger method that later
// searches then use too. The second outcome only counts if it's complete.
pub fn Planner.with_second_try<T: Outcome + Owned>(edit self, attempt: fn(Planner) -> T) -> T {
  first = attempt(self)
  if first.is_complete() or not @try_harder() { return first }

  second = attempt(self)
  if second.is_complete() { second } else { first }
}

// Has later searches learn sums, and returns whether that's worth a second try. A center that has
// staffed a trimmed list has nobody to spare, and clauses often can't find the plan that the list
// was made for. Someone who has lowered the effort wants a quick answer, and gets no second try.
fn Planner.try_harder(edit self) -> Bool {
  if @lesson == :sum or @max_dead_ends < usual_max_dead_ends { return false }

  @lesson = :sum
  @max_dead_ends /= 5  // Each takes longer.
  true
}

// Has later searches suppose that the room takes any number of children, and needs no adults.
pub fn Planner.lift_limits(edit self, room: Size) { @unlimited_rooms.push(room) }

// Has later searches begin from this plan, which then usually needs only a few changes.
pub fn Planner.start_from(edit self, plan: Plan) {
  for at, path in plan.rooms { @needs[at].first_try = path }
}

// `position` is the child's place among the forecast's children.
fn Planner.need_of(self, child: Child, position: Size) -> Need {
  present_room = @forecast.present_room(child)
  later_rooms = @forecast.weeks.map(week => @forecast.later_room(child, week.monday))
  Need {
    attendance: @attendance_of(child),
    windows: @windows_for(child.born, present_room, later_rooms),
    first_try: @first_try_for(child.born, present_room, later_rooms, position),
    present_room,
    later_rooms,
  }
}

fn Planner.attendance_of(self, child: Child) -> List<u8> {
  @forecast.weeks.map(week => {
    var days = u8(0)
    for day, date in week.open_days {
      if @forecast.attends(child, date) { days |= 1 << day }
    }

    days
  })
}

// The leeway sets each window, unless a later booking takes the child to that stage sooner.
fn Planner.windows_for(
  self,
  born: Date,
  present_room: Size?,
  later_rooms: [Size?],
) -> List<Window> {
  weeks = @forecast.weeks
  leeway = @forecast.center.leeway
  present_stage = @stage_of(present_room)
  List.filled_by(@stages.size, stage => {
    if stage <= present_stage { return Window { earliest: 0, latest: 0 } }
    (below, ages) = (@stages[stage - 1].ages, @stages[stage].ages)
    earliest = weeks.partition_point(week => not leeway.is_old_enough(ages, born, week.monday))
    latest = weeks.partition_point(week => not leeway.is_too_old(below, born, week.monday))
    booked = later_rooms.partition_point(room => @stage_of(room) < stage)
    Window { earliest: min(earliest, booked), latest: min(latest, booked) }
  })
}

// The first try uses no leeway, and deals the children out among a stage's rooms by their
// positions. A child whose later booking names one of those rooms goes straight to it.
fn Planner.first_try_for(
  self,
  born: Date,
  present_room: Size?,
  later_rooms: [Size?],
  position: Size,
) -> List<Size> {
  present_stage = @stage_of(present_room)
  usual_rooms = @stages.map(stage => {
    later = later_rooms.filter_map(room => room).first_where(room => stage.rooms.has(room))
    later else stage.rooms[position % stage.rooms.size]
  })

  List.filled_by(@forecast.weeks.size, week => {
    age = age_in_months(born, @forecast.weeks[week].monday)
    due = @stages.find_last_where(stage => stage.ages.from_months <= age) else 0
    if later_rooms[week] is some(room) and max(due, present_stage) <= @stage_of(room) {
      return room
    }

    if due <= present_stage and present_room is some(room) { return room }
    usual_rooms[due]
  })
}

// A child with no room named is at the first stage or above.
fn Planner.stage_of(self, room: Size?) -> Size {
  @stages.find_where(stage => room is some(at) and stage.rooms.has(at)) else 0
}

fn Need.attends(self, week: Size, day: Size) -> Bool { (@attendance[week] >> day) & 1 == 1 }

// Looks for a plan that keeps the rooms within their limits for that many weeks.
pub fn Planner.search(self, week_count: Size) -> Search {
  var puzzle = @pose(week_count, :any_that_help)
  match puzzle.solver.solve(@max_dead_ends) {
    :solved => :found(@plan_for(puzzle.days, @chosen_rooms(puzzle)))
    :impossible => :impossible
    :gave_up => :gave_up
  }
}

// Takes extra adults off a plan that works, one at a time, moving children where that helps,
// until none are left to spare.
//
// One pass is enough. No day ever gets an adult back, so one who was needed stays needed.
pub fn Planner.trim(take self, plan: Plan) -> Best<Plan> {
  @start_from(plan)
  var puzzle = @pose(@forecast.weeks.size, :no_more_than_first_try), rooms = plan.rooms
  var shortages = @cap_adults(edit puzzle, rooms)
  for at in 0..puzzle.days.size {
    for room in 0..@forecast.center.rooms.size {
      while shortages[at].adults[room] > 0 {
        last = puzzle.days[at].supplies[room].adults[shortages[at].adults[room] - 1]
        match puzzle.solver.solve(@max_dead_ends, wanted: last.condition.negated()) {
          :solved => rooms = @chosen_rooms(puzzle)
          :impossible => break
          // There may be thousands more to try, and each could take as long.
          :gave_up => return Best { value: plan_with(rooms, shortages), is_complete: false }
        }

        shortages = @cap_adults(edit puzzle, rooms)
      }
    }
  }

  Best { value: plan_with(rooms, shortages), is_complete: true }
}

fn plan_with(take rooms: List<List<Size>>, shortages: [Shortage]) -> Plan {
  Plan { rooms, assignments: assignments_for(shortages) }
}

// Returns the adults that these rooms need, and holds later answers to no more than that.
fn Planner.cap_adults(self, edit puzzle: Puzzle, rooms: [List<Size>]) -> List<Shortage> {
  shortages = puzzle.days.map(day => @shortage(day, rooms))
  for at, day in puzzle.days {
    for room, supply in day.supplies {
      spare = supply.adults.get(shortages[at].adults[room]) else continue
      puzzle.solver.settle(spare.condition.negated())
    }
  }

  shortages
}

// A forecast as it has been put to the solver.
type Puzzle { solver: Solver, paths: List<ChildPath>, days: List<Day> }

type Day {
  date: Date,
  week: Size,
  at: Size,                 // Its position among the week's open days.
  supplies: List<Supply>,   // By room.
  are_adults_scarce: Bool,  // The rooms could use more extra adults than there are.
}

// At most `count` of the conditions hold, and more for each extra adult in these rooms.
fn Day.limit(self, edit solver: Solver, rooms: [Size], count: Int, conditions: [Condition]) {
  adults = rooms.flat_map(room => @supplies[room].adults)

  // Where rooms compete for adults, it pays to see at once which of them a room has to have.
  if @are_adults_scarce and rooms.size == 1 {
    solver.at_most_in_steps(count, conditions, adults)
  } else {
    solver.at_most_plus(count, conditions, adults)
  }
}

// The extra adults that the solver may choose from, for each room and day.
type AdultChoices = any_that_help | no_more_than_first_try

fn Planner.pose(self, week_count: Size, choices: AdultChoices) -> Puzzle {
  var solver = Solver(@lesson), days = List<Day>()
  paths = @needs.map(need => @new_path(edit solver, need))
  for week in 0..week_count {
    spans = @needs.map(need => need.span(week))
    open_days = List.filled_by(
      @forecast.weeks[week].open_days.size,
      at => @new_day(edit solver, @demands(spans, week, at, choices), week, at),
    )
    for day in open_days { @limit_stages(edit solver, paths, spans, day) }
    for stage in 0..@stages.size {
      if @stages[stage].rooms.size > 1 {
        @limit_rooms(edit solver, paths, spans, week, open_days, stage)
      }
    }

    days.append(open_days)
  }

  Puzzle { solver, paths, days }
}

// Shares the day's extra adults among the rooms.
fn Planner.new_day(self, edit solver: Solver, demands: [Demand], week: Size, at: Size) -> Day {
  date = @forecast.weeks[week].open_days[at]
  (rooms, max_adults) = (@forecast.center.rooms, @forecast.max_extra_adults)
  supplies = List.filled_by(rooms.size, room => {
    if @unlimited_rooms.has(room) { return Supply { places: @needs.size, adults: [] } }
    Supply(edit solver, rooms[room], date, max_adults, demands[room])
  })

  adults = supplies.flat_map(supply => supply.adults.map(adult => adult.condition))
  solver.at_most(max_adults, adults)
  Day { date, week, at, supplies, are_adults_scarce: adults.size > max_adults }
}

// Only the choices of extra adults depend on these, so an ordinary search doesn't count them.
fn Planner.demands(
  self,
  spans: [Span],
  week: Size,
  day: Size,
  choices: AdultChoices,
) -> List<Demand> {
  var demands = List.filled(@forecast.center.rooms.size, Demand { most: 0, likely: 0 })
  if @forecast.max_extra_adults == 0 { return demands }

  for child, need in @needs {
    if not need.attends(week, day) { continue }
    demands[need.first_try[week]].likely += 1
    for stage in @stages[spans[child].lowest..spans[child].highest + 1] {
      for room in stage.rooms { demands[room].most += 1 }
    }
  }

  if choices == :no_more_than_first_try {
    for edit demand in demands { demand.most = demand.likely }
  }

  demands
}

// The solver may choose adults that nobody needs, so they're worked out again from the rooms.
fn Planner.plan_for(self, days: [Day], take rooms: List<List<Size>>) -> Plan {
  if @forecast.max_extra_adults == 0 { return Plan { rooms } }
  shortages = days.map(day => @shortage(day, rooms))
  plan_with(rooms, shortages)
}

fn Planner.shortage(self, day: Day, rooms: [List<Size>]) -> Shortage {
  var headcounts = List.filled(day.supplies.size, 0)
  for child, need in @needs {
    if need.attends(day.week, day.at) { headcounts[rooms[child][day.week]] += 1 }
  }

  adults = List.filled_by(headcounts.size, room => day.supplies[room].adults_for(headcounts[room]))
  Shortage { date: day.date, adults }
}

// The lowest and the highest stage that a child can be in, in one week.
type Span { lowest: Size, highest: Size }

fn Need.span(self, week: Size) -> Span {
  Span {
    lowest: @windows[1..].count(window => window.latest <= week),
    highest: @windows[1..].count(window => window.earliest <= week),
  }
}

// The solver's choices for one child.
type ChildPath {
  moves: List<Move>,           // By stage.
  uses_room: List<Condition>,  // By room: whether it's the child's on reaching its stage.
}

// Whether the child has reached a stage, for each week of its window.
type Move { earliest: Size, is_made: List<Condition> }

fn ChildPath.has_reached(self, stage: Size, week: Size) -> Condition {
  move = @moves.get(stage) else return no
  if week < move.earliest { no } else { move.is_made.get(week - move.earliest) else yes }
}

// Whether that room of the stage is the child's, in a week when they're in the stage and have that
// later room.
fn ChildPath.has_room(self, stage: Stage, room: Size, later_room: Size?) -> Condition {
  if later_room is some(later) and stage.rooms.has(later) {
    return if later == room { yes } else { no }
  }

  @uses_room[room]
}

fn Planner.new_path(self, edit solver: Solver, need: Need) -> ChildPath {
  rooms = @forecast.center.rooms
  var path = ChildPath { moves: [], uses_room: List.filled(rooms.size, no) }
  for at, stage in @stages {
    window = need.windows[at]
    var is_made = List<Condition>()
    for week in window.earliest..window.latest {
      has_reached =
        solver.new_choice(guess: not rooms[need.first_try[week]].is_below(rooms[stage.rooms[0]]))
      solver.implies(has_reached, path.has_reached(at - 1, week))
      if is_made.last() is some(week_before) { solver.implies(week_before, has_reached) }
      is_made.push(has_reached)
    }

    path.moves.push(Move { earliest: window.earliest, is_made })

    if need.present_room is some(room) and stage.rooms.has(room) {
      path.uses_room[room] = yes
    } else {
      first_room = need.first_try.first_where(room => stage.rooms.has(room))
      for room in stage.rooms {
        path.uses_room[room] = solver.new_choice(guess: first_room == room)
      }

      solver.at_least(1, stage.rooms.map(room => path.uses_room[room]))
    }
  }

  path
}

// Limits each stage to the places in its rooms. Each run of neighboring stages is limited too. That
// follows from the rest, but without it the solver would try every way of shuffling children
// between two full stages before it saw that they can't fit.
fn Planner.limit_stages(self, edit solver: Solver, paths: [ChildPath], spans: [Span], day: Day) {
  var spare = @stages.map(stage => stage.rooms.sum(room => day.supplies[room].places))
  var movers = List<Size>()
  for child, span in spans {
    if not @needs[child].attends(day.week, day.at) { continue }
    if span.lowest == span.highest { spare[span.lowest] -= 1 } else { movers.push(child) }
  }

  for first in 0..@stages.size {
    var rooms = List<Size>()
    for end in first + 1..=@stages.size {
      rooms.extend(@stages[end - 1].rooms)
      places = spare[first..end].sum()
      if movers.size <= places { continue }

      // A child inside the run meets both of their two conditions, and any other child meets one.
      var conditions = List<Condition>()
      for child in movers {
        conditions.push(paths[child].has_reached(first, day.week))
        conditions.push(paths[child].has_reached(end, day.week).negated())
      }

      day.limit(edit solver, rooms, places + movers.size, conditions)
    }
  }
}

// Limits each room of a stage that has several.
fn Planner.limit_rooms(
  self,
  edit solver: Solver,
  paths: [ChildPath],
  spans: [Span],
  week: Size,
  open_days: [Day],
  stage: Size,
) {
  var children = List<Size>()
  for child, span in spans {
    if span.lowest <= stage <= span.highest and @needs[child].attendance[week] != 0 {
      children.push(child)
    }
  }

  for room in @stages[stage].rooms {
    is_in_room = children.map(child => {
      path = paths[child]
      has_left = path.has_reached(stage + 1, week)
      has_room = path.has_room(@stages[stage], room, @needs[child].later_rooms[week])
      solver.all_of([path.has_reached(stage, week), has_left.negated(), has_room])
    })

    for day in open_days {
      var conditions = List<Condition>()
      for at, child in children {
        if @needs[child].attends(week, day.at) { conditions.push(is_in_room[at]) }
      }

      day.limit(edit solver, [room], day.supplies[room].places, conditions)
    }
  }
}

// Reads each child's room in each week from a puzzle that's been solved.
fn Planner.chosen_rooms(self, puzzle: Puzzle) -> List<List<Size>> {
  List.filled_by(@needs.size, child => {
    path = puzzle.paths[child]
    var stage: Size = 0
    List.filled_by(@forecast.weeks.size, week => {
      while puzzle.solver.holds(path.has_reached(stage + 1, week)) { stage += 1 }
      later_room = @needs[child].later_rooms[week]
      @stages[stage].rooms.first_where(
        room => puzzle.solver.holds(path.has_room(@stages[stage], room, later_room))
      ) else panic("a child uses one of each stage's rooms")
    })
  })
}

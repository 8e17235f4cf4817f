// What every offer guarantees, stated for the prover and apart from the code that checks a plan.
import time { Date }
import ./children { Child }
import ./forecast { Forecast, Plan }

// Every child has one of the center's rooms in every week.
pub spec fn leaves_nobody_out(forecast: Forecast, plan: Plan) -> Bool {
  plan.rooms.size == forecast.children.size and every path in plan.rooms {
    path.size == forecast.weeks.size and every room in path { room < forecast.center.rooms.size }
  }
}

// Counts the forecast's first `children` who are in the room on a day of that week.
pub spec fn headcount(
  forecast: Forecast,
  plan: Plan,
  room: Int,
  week: Int,
  date: Date,
  children: Int,
) -> Int {
  range_list(0, children).count(child => {
    plan.rooms[child][week] == room and forecast.attends(forecast.children[child], date)
  })
}

// No room has more children than its capacity, or than its adults may look after.
pub spec fn crowds_no_room(forecast: Forecast, plan: Plan) -> Bool {
  every week in 0..forecast.weeks.size {
    every date in forecast.weeks[week].open_days {
      every at, room in forecast.center.rooms {
        present = headcount(forecast, plan, at, week, date, forecast.children.size)
        present <= room.capacity and present <= room.adults_on(date) * room.children_per_adult
      }
    }
  }
}

// A child only changes to a room for older children, and is never in one that doesn't admit them.
pub spec fn is_fair_path(forecast: Forecast, child: Child, path: [Size]) -> Bool {
  rooms = forecast.center.rooms
  every week, room in path {
    before = if week == 0 { forecast.present_room(child) else room } else { path[week - 1] }
    forecast.admits(rooms[room], child, forecast.weeks[week].monday)
      and (before == room or rooms[before].is_below(rooms[room]))
  }
}

pub spec fn keeps_every_rule(forecast: Forecast, plan: Plan) -> Bool {
  leaves_nobody_out(forecast, plan)
    and crowds_no_room(forecast, plan)
    and every at, child in forecast.children { is_fair_path(forecast, child, plan.rooms[at]) }
}

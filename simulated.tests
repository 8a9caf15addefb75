// A bed whose true delays are known. It's stepped through time as chains of stirred tanks, and
// shares no code or method with the library.

import random
import ./readings { Readings }

// A part of the flow, and the tanks that it goes through.
pub data Route { part: F64, volume: F64, tanks: Size }

// `batches` is an hour at four times the mean, and then three with none.
pub type Flow = steady | daily | storm | batches

// Times are in hours. The flow is about 1 an hour, and the salt goes in at hour 0.
pub data Trial {
  routes: List<Route>,
  flow: Flow = :steady,
  pour_hours: F64 = 1.0,
  hours: F64 = 200.0,
  noise: F64 = 0.0,
  seed: Int = 1,
}

pub const bed_volume = 50.0
pub const healthy: List<Route> = [Route { part: 1.0, volume: 50.0, tanks: 14 }]

// A bed of any size, with a shortcut that carries `part` of the flow and takes `stay` of the
// nominal stay on average. The more tanks it has, the sharper its peak.
pub fn bed_with(volume: F64, part: F64, stay: F64, tanks: Size) -> List<Route> {
  [
    Route { part, volume: volume * part * stay, tanks },
    Route { part: 1.0 - part, volume: volume * (1.0 - part * stay), tanks: 14 },
  ]
}

// The usual bed, with a shortcut that takes about 8 hours.
pub fn with_shortcut(part: F64) -> List<Route> { bed_with(bed_volume, part, 0.16, 6) }

fn flow_at(flow: Flow, hour: F64) -> F64 {
  match flow {
    :steady => 1.0
    :daily => 1.0 + 0.7 * (hour / 24.0 * 6.283).sin()
    :storm => if 3.0 <= hour < 20.0 { 3.5 } else { 0.8 }
    :batches => if hour.floor_mod(4.0) < 1.0 { 4.0 } else { 0.0 }
  }
}

pub data Logged { time: List<F64>, inlet: List<F64>, outlet: List<F64>, flow: List<F64> }

pub fn Logged.readings(self) -> Readings {
  Readings { time: @time, inlet: @inlet, outlet: @outlet, flow: @flow }
}

// Returns the log as it would be if the logger had been off from one time to another, inclusive.
pub fn Logged.without(self, from: F64, to: F64) -> Logged {
  start = @time.partition_point(time => time < from)
  end = @time.partition_point(time => time <= to)
  Logged {
    time: @time[..start] + @time[end..],
    inlet: @inlet[..start] + @inlet[end..],
    outlet: @outlet[..start] + @outlet[end..],
    flow: @flow[..start] + @flow[end..],
  }
}

const hours_per_reading = 0.25
const ticks_per_reading = 25

// The backgrounds are 40 and 55, and a healthy bed's outlet peaks at about 30 above its own.
pub fn Trial.run(self) -> Logged {
  var rng = random.new(@seed), log = Logged { time: [], inlet: [], outlet: [], flow: [] }
  var tanks = @routes.map(route => List.filled(route.tanks, 0.0))
  var start = -24.0
  while start < @hours {
    hour = start + hours_per_reading / 2.0
    flow = flow_at(@flow, hour)
    inlet = if 0.0 <= hour < @pour_hours { 1000.0 / @pour_hours } else { 0.0 }

    var outlet = 0.0
    for k, route in @routes {
      volume = route.part * flow * hours_per_reading
      outlet += route.part * pass(edit tanks[k], inlet, volume * F64(route.tanks) / route.volume)
    }

    log.time.push(hour)
    log.flow.push(flow)
    log.inlet.push(40.0 + inlet + @noise * rng.normal())
    log.outlet.push(55.0 + outlet + @noise * rng.normal())
    start += hours_per_reading
  }

  log
}

// Sends some tankfuls of water down a chain, and returns the mean concentration of what came out.
fn pass(edit tanks: [F64], inlet: F64, tankfuls: F64) -> F64 {
  var outlet = 0.0
  for _ in 0..ticks_per_reading {
    var incoming = inlet
    for edit tank in tanks {
      outgoing = copy tank
      tank += (incoming - outgoing) * tankfuls / F64(ticks_per_reading)
      incoming = outgoing
    }

    outlet += incoming / F64(ticks_per_reading)
  }

  outlet
}

// Returns the exact share that's out by the time a volume has flowed, by Erlang's formula.
pub fn true_share_before(routes: [Route], volume: F64) -> F64 {
  var share = 0.0
  for route in routes {
    tankfuls = route.part * volume * F64(route.tanks) / route.volume
    var term = (-tankfuls).exp(), still_inside = 0.0
    for n in 1..=route.tanks {
      still_inside += term
      term *= tankfuls / F64(n)
    }

    share += route.part * (1.0 - still_inside)
  }

  share
}

// A logger that reads the probes and the flow at single instants, and so can't tell when between
// two readings the pour began or ended. Its first reading after the pour is `late` minutes after.
pub data Logger { minutes_apart: Int, late: Int } where 0 <= late < minutes_apart

// The outlet comes from Erlang's formula and not from stepping the tanks, so that even a sharp
// shortcut in a small bed is exact.
pub fn Trial.read_by(self, logger: Logger) -> Logged {
  var rng = random.new(@seed), log = Logged { time: [], inlet: [], outlet: [], flow: [] }
  var flowed = 0.0, flowed_since_pour_ended = 0.0, minute = -24 * 60
  while F64(minute) < @hours * 60.0 {
    hour = F64(minute) / 60.0
    if minute.floor_mod(logger.minutes_apart) == logger.late {
      inlet = if 0.0 <= hour < @pour_hours { 1.0 } else { 0.0 }
      outlet =
        true_share_before(@routes, flowed) - true_share_before(@routes, flowed_since_pour_ended)
      log.time.push(hour)
      log.flow.push(flow_at(@flow, hour))
      log.inlet.push(40.0 + inlet * 1000.0 / @pour_hours + @noise * rng.normal())
      log.outlet.push(55.0 + outlet * 1000.0 / @pour_hours + @noise * rng.normal())
    }

    volume = flow_at(@flow, hour + 0.5 / 60.0) / 60.0
    if hour >= 0.0 { flowed += volume }
    if hour >= @pour_hours { flowed_since_pour_ended += volume }
    minute += 1
  }

  log
}

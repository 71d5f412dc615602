// Datagrams that come at the wrong time, or from the wrong place, through the real main.
import server/scenarios
import ./drone { Drone }
import ./scene {
  ask, columns, drone_through, finish, hear, let_files_settle, publish, run_until, send_plan,
  terrain, text_of, with_tiles,
}

with scenarios

fn done(drone: Drone, order: u32) -> List<u8> { drone.datagram(0x03, order.be_bytes()) }

test "only a DONE with the latest order's number gets the next order, or the verdict" {
  with_tiles(["a"], () => {
    var drone = Drone { ..drone_through([0, 0], holding: [(9, "z")]), capacity: 1 }
    send_plan(edit drone)
    expect ask("drone", done(drone, 1)).is_empty()

    run_until(edit drone, it => it.discards.size == 1)
    expect ask("drone", drone.datagram(0x04, [0, 0, 0, 1, 0, 0, 0, 0, 0, 0, 0, 0])).is_empty()
    expect ask("drone", done(drone, 2)).is_empty()

    run_until(edit drone, it => it.outcome == :ready)
    for order in [0, 1, 3] { expect ask("drone", done(drone, u32(order))).is_empty() }
    expect ask("drone", drone.request()) == drone.datagram(0x87, [0, 0, 0, 2])
  })
}

test "once orders have begun, a part of the plan gets no answer, even with another size" {
  with_tiles(["a"], () => {
    var drone = Drone { ..drone_through([0, 0]), pad_seconds: 300 }
    plan = drone.plan()
    run_until(edit drone, it => it.order == 1)
    parts = [plan.size, plan.size + 1].map(size => drone.plan_part(u32(size), 0, plan))
    for part in parts { expect ask("drone", part).is_empty() }

    expect finish(edit drone) == :ready and text_of(drone, 0) == "a"
    for part in parts { expect ask("drone", part).is_empty() }
    expect ask("drone", drone.request()) == drone.datagram(0x87, [0, 0, 0, 1])
  })
}

// ## Everything at once

// The route needs columns 0 to 3, and not 4 or 5.
const legs: List<List<Int>> = [[0, 1], [1, 2, 3]]

type Column = Int where 0 <= it <= 5
type Length = Int where 1 <= it <= 2100
type CheckNumber = u32 where 1 <= it <= 3
type Capacity = Int where 0 <= it <= 5000

// An `age` picks one of the earlier datagrams, counting back from the latest.
type Mishap =
  | lost_answers
  | late_request(age: u8)
  | late_answer(age: u8)
  | damaged_request(at: u8)
  | strangers_request(age: u8)
  | revision(Column, Length)
  | bad_write
  | pause
  | check(number: CheckNumber)

// Each mishap comes after this many exchanges that go well.
type Calm = Int where 0 <= it <= 3
type Mishaps = List<(Calm, Mishap)> where it.size <= 16

type Pad {
  drone: Drone,
  current: List<Text>,
  requests: List<List<u8>> = [],  // all that the drone has sent
  answers: List<List<u8>> = [],  // all that the server has sent it
  bad_writes_left: Int = 2,  // A third could rightly make the server give up on a tile.
  pages: Map<u32, drone.Report> = Map(),  // the first page that was sent for each check
}

fn earlier(datagrams: [List<u8>], age: u8) -> List<u8> {
  if datagrams.is_empty() { [] } else { datagrams.reversed()[age % datagrams.size] }
}

// Checks an answer as it's sent, by what it would do to the drone, since it may be lost or late.
fn Pad.check(self, answer: [u8]) {
  var drone = copy @drone
  _ = hear(edit drone, answer)
  expect columns(drone.discards).all(x => x > 3)

  if drone.outcome is some(outcome) {
    uncovered = [0, 1].filter(leg => legs[leg].any(x => text_of(drone, x) != @current[x]))
    expect outcome == if uncovered.is_empty() { :ready } else { :uncovered(uncovered) }
    expect uncovered.is_empty() == (@current[..4].sum(text => text.size) <= drone.capacity)
  }
}

// A number is only answered while it's the highest, and always in the same way.
fn Pad.check_page(edit self, answer: [u8]) {
  number = answer.be32(20) else return
  page = @drone.read_report(answer, number) else return
  expect @pages.all((answered, _) => answered <= number)
  expect @pages.get_or_insert(number, page) == page
}

fn Pad.send(edit self, request: [u8], is_heard: Bool = true) {
  var answer = ask("drone", request)
  while not answer.is_empty() and @drone.outcome is none {
    @check(answer)
    @check_page(answer)
    if is_heard { _ = hear(edit @drone, answer) }
    @answers.push(answer)
    answer = ask("drone", [])
  }
}

fn Pad.exchange(edit self, is_heard: Bool = true) {
  request = @drone.request()
  @send(request, is_heard)
  @requests.push(request)
}

fn Pad.finish_plan(edit self) {
  while @drone.stage is not :waiting(_) { @exchange() }
}

fn Pad.suffer(edit self, mishap: Mishap) {
  match mishap {
    :lost_answers => @exchange(is_heard: false)
    :late_request(age) => @send(earlier(@requests, age))
    :late_answer(age) => _ = hear(edit @drone, earlier(@answers, age))
    :damaged_request(at) => {
      var request = @drone.request()
      request[at % request.size] ^= 1
      expect ask("drone", request).is_empty()
    }
    :strangers_request(age) => {
      _ = ask("stranger", earlier(@requests + [@drone.bye(), @drone.request()], age))
    }
    :revision(x, size) => {
      @current[x] = terrain(size, "{@requests.size}")
      publish(x, @current[x])
    }
    :bad_write => if @bad_writes_left > 0 {
      @bad_writes_left -= 1
      @drone.bad_writes += 1
    }
    :check(number) => {
      if @drone.stage is :greeting | :sending_plan(_, _) { @finish_plan() }
      @requests.push(@drone.check(number))
      @send(@drone.check(number))
    }
    :pause => {
      @exchange()
      let_files_settle()
    }
  }
}

test "every order and verdict is right when it's sent, whatever has gone wrong" (
  sizes: [Length; 6],
  is_held: [Bool; 6],
  free: Capacity,
  mishaps: Mishaps,
) {
  current = List.filled_by(6, x => terrain(sizes[x], "tile {x}"))
  var drone = drone_through([0, 1, 3])
  for x, text in current {
    if is_held[x] { drone.tiles[(x, 0)] = copy text.bytes }
  }

  drone.capacity = drone.used_bytes() + free
  with_tiles(current.map(text => text[..]), discard_outdated: each(false, true), () => {
    var pad = Pad { drone, current }
    for (calm, mishap) in mishaps {
      for _ in 0..calm { pad.exchange() }
      pad.suffer(mishap)
    }

    for _ in 0..100 {
      if pad.drone.outcome is none { pad.exchange() }
    }

    expect pad.drone.outcome is not none
  })
}

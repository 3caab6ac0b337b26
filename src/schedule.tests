import ./report
import ./tank { steps_per_hour }

fn hour(number: Size) -> Window { Window { start: number * steps_per_hour, minutes: 60 } }

test "a window starts from the next step to seven days ahead" {
  var schedule = Schedule()
  expect schedule.book(Window { start: each(0, 100, 60_581), minutes: 1 }, 100) fails :out_of_range
  expect schedule.book(Window { start: each(101, 60_580), minutes: 1 }, 100) == 1
}

test "windows may touch, but may not share a minute" {
  var schedule = Schedule()
  _ = schedule.book(hour(2), 0)
  (minute, minutes) = each((61, 60), (179, 60), (120, 60), (130, 1), (1, 1_440))
  expect schedule.book(Window { start: minute * 6, minutes }, 0) fails :overlap
  expect schedule.book(hour(3), 0) == 2 and schedule.book(hour(1), 0) == 3
  expect schedule.open.map(entry => entry.id) == [3, 1, 2]
}

test "the records that are kept are those that closed last, whatever their ids" {
  var schedule = Schedule()
  _ = schedule.book(hour(1), 0)
  for _ in 0..100 { schedule.cancel(schedule.book(hour(2), 0)) }
  schedule.cancel(1)
  expect schedule.cancel(each(1, 3, 101)) fails :closed
  expect schedule.cancel(each(0, 2, 102)) fails :unknown_id
}

// The one figure of a record that isn't 0, if any.
type Figure = nothing | preheat_wh | paused_s | cuts | window_wh
type Closing = cancel | override | finish
type BatchSize = Int where 0 <= it <= 101

// Books a window, gives it that figure and closes it. Returns its record.
fn close_one(edit schedule: Schedule, figure: Figure, closing: Closing) -> Booking {
  var heater = Heater()
  id = schedule.book(Window { start: 1, minutes: 1 }, 0)
  schedule.follow(edit heater, 0)
  if figure is :preheat_wh {
    schedule.record_step(heater.controller.event, tank.element_joules)
  }

  schedule.follow(edit heater, 1)
  match figure {
    :nothing | :preheat_wh => {}
    :paused_s => schedule.record_step(heater.controller.event, 0)
    :window_wh => schedule.record_step(none, tank.element_joules)
    :cuts => {
      _ = heater.request(:resume)
      schedule.follow(edit heater, 1)
    }
  }

  match closing {
    :cancel => schedule.cancel(id) catch e { panic("it's open, but got {e}") }
    :override => schedule.override()
    :finish => schedule.follow(edit heater, 7)
  }

  schedule.find(id) else panic("booking {id} is lost")
}

test "the last 100 empty records are kept, and so are the last 100 others" (
  batches: [(BatchSize, Figure, Closing); 5],
) {
  var schedule = Schedule(), empty = List<Booking>(), others = List<Booking>()
  for (size, figure, closing) in batches {
    // Each batch is followed by as many empty ones, which would seldom be drawn.
    for (a_figure, a_closing) in [(figure, closing), (Figure.nothing, Closing.cancel)] {
      for _ in 0..size {
        entry = close_one(edit schedule, a_figure, a_closing)
        is_empty = report.record(entry)
          .ends_with(" state=cancelled paused_s=0 cuts=0 preheat_wh=0 window_wh=0")
        expect is_empty == (a_figure is :nothing and a_closing is :cancel)
        if is_empty { empty.push(entry) } else { others.push(entry) }
      }

      kept = empty.last_items(100) + others.last_items(100)
      expect schedule.closed == kept.sorted_by(entry => entry.id)
    }
  }
}

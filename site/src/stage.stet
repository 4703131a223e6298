// The canvas, and the loop that runs the game and draws it.
import browser
import ./picture/guides {
  draw_destinations, draw_forecast, draw_payments, draw_price_tag, draw_tag,
}
import ./rules/advice { advised_dog }
import ./rules/forecast { Forecast }
import ./rules/layout { Layout }
import ./rules/pace { Frame }
import ./rules/plan { umbrella_radius }
import ./rules/shift { Item }
import ./rules/yard { Yard }
import ./picture/water { draw_callouts }
import ./accident
import ./clock
import ./game
import ./hand
import ./morning
import ./playback
import ./today
import ./window_size
import ./picture/spotlight { draw_replay }
import ./picture/brush { Brush, white }
import ./picture/clutter { Clutter }
import ./picture/dogs { draw_wishes }
import ./picture/gauges { draw_gauges, draw_rings }
import ./picture/scene { brush_for, draw_gear, draw_yard }

fn animate(canvas: HTMLCanvasElement) {
  var last_frame = await Window.next_frame()
  loop {
    now = await Window.next_frame()
    frame = Frame(now - last_frame)
    last_frame = now
    box = canvas.get_bounding_client_rect()
    window_size.respond_to(box.width, box.height)

    // Time only passes in a frame that's drawn, so that no dog winds up unseen.
    brush = brush_for(canvas) else continue
    game.pass(frame)
    draw(brush)
  }
}

fn draw(brush: Brush) {
  // The brush makes no mark after the gauges, so nothing covers them.
  claim after draw_gauges returned _ {
    Brush.paint never called and Brush.stroke never called and Brush.label never called
  }

  if game.phase == :menu {
    draw_play(brush, accident.yard, none, none)
  } else if game.phase == :morning {
    if morning.layout is some(layout) { draw_morning(brush, layout) }
  } else if game.phase != :bill {
    named = if window_size.has_room { advised_dog(today.shift.yard) } else { none }
    focus = if hand.focus is some(:item(item)) { some(item) } else { none }
    draw_play(brush, today.shift.yard, focus, named)
  } else if playback.reel is some(reel) {
    draw_replay(brush, reel, playback.time)
  } else {
    draw_yard(brush, today.shift.yard, clock.time_in(today.shift.yard))
  }
}

// No time passes, so the picture is still. A carried piece is drawn where it would stand, and
// faintly where the hand has it.
fn draw_morning(brush: Brush, layout: Layout) {
  yard = Yard(layout.plan())
  draw_yard(brush, yard, 0.0)
  some(:piece(number)) = hand.focus else return
  piece = layout.pieces[number]
  if morning.carried is some(carried) and carried.at != piece.at {
    brush.faded(0.5, () => brush.at(carried.at, () => draw_gear(brush, piece.gear)))
  }

  var clutter = Clutter(yard, brush.is_upright)
  if morning.outlook is some(forecast) {
    draw_forecast(brush, yard, forecast)
    draw_price_tag(brush, edit clutter, forecast.shaker, forecast)
  } else {
    draw_tag(brush, edit clutter, piece.at, piece.gear.radius, piece.gear.title, white)
  }
}

// `named` is the dog that the advice names.
fn draw_play(brush: Brush, yard: Yard, focus: Item?, named: Size?) {
  claim draw_rings(yard: yard) called and draw_gauges(yard: yard) called

  // A tag shows what the keys would move, whatever it is.
  claim match focus {
    some(:dog(number)) => draw_tag(at: yard.dogs[number].at) called
    some(:umbrella) => if yard.umbrella is some(at) { draw_tag(at: at) called }
    none => true
  }

  // The named dog shows its name, and has no second tag if it's in focus too.
  claim if named is some(number) {
    any draw_tag(at: at, words: words) returned _ {
      at == yard.dogs[number].at and words.starts_with(yard.dogs[number].name)
    } and (focus != Item.dog(number) or draw_tag.calls.size == 1)
  }

  time = clock.time_in(yard)
  draw_yard(brush, yard, time)
  draw_wishes(brush, yard, time)
  var outlook: Forecast? = none
  if focus is some(:dog(number)) {
    (dog, forecast) = (yard.dogs[number], Forecast(yard, number))
    if dog.place == :held { draw_destinations(brush, yard, dog, time) }
    draw_forecast(brush, yard, forecast)
    outlook = forecast
  }

  draw_payments(brush, yard, time)
  draw_rings(brush, yard, time)

  // Words go over the rings, so that they can be read even if there's no room beside one.
  var clutter = Clutter(yard, brush.is_upright)
  if focus is some(:dog(number)) and outlook is some(forecast) {
    draw_price_tag(brush, edit clutter, yard.dogs[number], forecast)
  } else if focus is some(:umbrella) and yard.umbrella is some(at) {
    draw_tag(brush, edit clutter, at, umbrella_radius, "Umbrella", white)
  }

  if named is some(number) and focus != Item.dog(number) {
    dog = yard.dogs[number]
    draw_tag(brush, edit clutter, dog.at, dog.breed.radius, dog.name, white)
  }

  draw_callouts(brush, edit clutter, yard.ledger, time)
  draw_gauges(brush, yard)
}

pub view Stage() {
  <div class="stage">
    <canvas
      role="img"
      aria-label="The yard"
      class.can-grab={game.phase is :playing | :morning and hand.focus is not none}
      class.grabbing={hand.held is not none}
      on.mount={await animate(element)}
      on.pointerdown={hand.press(event)}
      on.pointermove={hand.slide(event)}
      on.pointerup={hand.lift(event)}
      on.pointercancel={hand.lift(event)}
      on.pointerleave={hand.leave()}
    ></canvas>
  </div>
}

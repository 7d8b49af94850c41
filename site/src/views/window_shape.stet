// Which way round the beach is drawn from above, in the game and in the builder.
import ../geometry { Framing }

pub var framing = framing_now()

fn framing_now() -> Framing {
  (window_width, window_height) = Window.size()
  if window_height >= window_width { :upright } else { :wide }
}

task follow_window {
  loop {
    await Window.wait_for(["resize"])
    @framing = framing_now()
  }
}

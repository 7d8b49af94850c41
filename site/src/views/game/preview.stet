// Outlines of what a move would do, and marks on whatever would stop it.
import ../../aim { carry_to }
import ../../animation
import ../../beach { Boat, Roller, Side }
import ../../convoy { hull_travel, roller_travel }
import ../../forecast { forecast_haul, landing }
import ../../haul { Snag }
import ../../input/game_pointer
import ../../motion { Spot }
import ../../play
import ../fault_marks { Cross, HalfMark }
import ../pieces { hull_outline, hull_placement, log_length, log_placement }

pub view Preview() {
  if play.held is some(roller) {
    if game_pointer.aimed_place is some(place) { <CarryPreview roller={roller} place={place}/> }
  } else if play.previewed is some(leader)
      and not animation.is_moving
      and play.outcome == :playing {
    <HaulPreview leader={leader}/>
  }
}

view CarryPreview(roller: Int, place: Roller) {
  if landing(play.beach, carry_to(roller, place), roller) is some(rest) {
    <g class="ghost landing"><GhostLog roller={rest} ahead={0}/></g>
  }
}

view HaulPreview(leader: Int) {
  live forecast = forecast_haul(play.beach, leader)

  <g class="ghost" class.refused={@forecast.snag is not none}>
    for i, roller in @forecast.rollers key i { <GhostLog roller={roller} ahead={roller_travel}/> }
    for i, boat in @forecast.boats key i {
      <path
        class="ghost-hull"
        d={hull_outline(boat.length)}
        transform={hull_ahead(boat, hull_travel)}
      />
    }

    if @forecast.snag is some(snag) { <Trouble snag={snag}/> }
  </g>
}

fn hull_ahead(boat: Boat, ahead: Int) -> Text {
  hull_placement(F64(boat.stern + ahead), boat.lane, play.beach.lanes)
}

fn log_ahead(roller: Roller, ahead: Int) -> Text {
  spot = Spot { lane: F64(roller.lane), row: F64(roller.row + ahead) }
  log_placement(spot, roller.span, play.beach.lanes)
}

view GhostLog(roller: Roller, ahead: Int) {
  live length = log_length(roller.span)

  <g class="ghost-log" transform={log_ahead(roller, ahead)}>
    <rect x="-13" y={-@length / 2.0} width="26" height={@length} rx="6"/>
  </g>
}

view Trouble(snag: Snag) {
  match snag {
    :tips(boat, side) => <BareHalf boat={play.beach.boats[boat]} side={side}/>
    :boat_at_wall(boat) | :boat_meets_boat(boat) => <g
      transform={hull_ahead(play.beach.boats[boat], play.beach.boats[boat].length)}
    >
      <Cross/>
    </g>
    :roller_at_wall(roller) | :roller_meets_post(roller) | :roller_meets_stern(roller, _) => <g
      transform={log_ahead(play.beach.rollers[roller], roller_travel)}
    >
      <Cross/>
    </g>
  }
}

// The half that has no log under it, either now or where the haul would leave the boat.
view BareHalf(boat: Boat, side: Side) {
  live ahead = if boat.has_roller(side, play.beach.rollers) { hull_travel } else { 0 }

  <HalfMark length={boat.length} side={side} placement={hull_ahead(boat, @ahead)}/>
}

// What should be done next in the hospital that's on show. Planning records nothing.
import ./desk
import ./rules/dispatch
import ./rules/outlook { Outlook }
import ./rules/places { Place }
import ./rules/round { Round, plan_round }
import ./rules/timetable { Cover }

pub data PlannedRound { cover: Cover, lists: Round }

// The ranking of the wards, and the next delivery.
pub live board = dispatch.plan(desk.shown)

// This is none until there's a round time.
pub live round = desk.shown.timetable.cover(desk.now).map(cover => {
  PlannedRound { cover, lists: plan_round(desk.shown, @board.ranking, desk.now, cover.until) }
})

pub fn outlook_at(place: Place) -> Outlook? {
  @board.ranking.first_where(ranked => place == :ward(ranked.ward))
}

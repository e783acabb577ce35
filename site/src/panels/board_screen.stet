// The Board screen: the ring, and beside it what a distributor checks all day.
import ../board/board { Board }
import ./balance { Balance }
import ./findings { Findings }
import ./guide { Guide }
import ./ranking { Ranking }
import ./round_summary { RoundSummary }

pub view BoardScreen() {
  <div class="board-screen">
    <Board/>
    <div class="panels">
      <Guide/>
      <RoundSummary/>
      <Ranking/>
      <Findings/>
      <Balance/>
    </div>
  </div>
}

// The first screen: the board, and beside it what a distributor checks all day.
import ../board/board { Board }
import ./balance { Balance }
import ./findings { Findings }
import ./guide { Guide }
import ./job_summary { JobSummary }
import ./ranking { Ranking }

pub view Overview() {
  <div class="overview">
    <Board/>
    <div class="panels">
      <Guide/>
      <JobSummary/>
      <Ranking/>
      <Findings/>
      <Balance/>
    </div>
  </div>
}

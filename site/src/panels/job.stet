// The Round screen, which lists the whole job.
import ../desk
import ./times { CoverTimes, Times }

pub view Job() {
  <div class="job">
    if desk.cover is some(cover) {
      <div class="stack"><CoverTimes cover={cover}/></div>
    }
    <Times/>
  </div>
}

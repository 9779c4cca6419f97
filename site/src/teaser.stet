// The picture beside the sign-in form, which shows what one more song can do.
import time { Date }
import ../../share/rotation { Rotation }
import ../../share/slots { Slots, all_hours }
import ../../share/songs { Song }
import ./chart { Thumbnail }
import ./projection { Projection }

pub view Teaser() {
  <div class="teaser">
    <figure>
      <Thumbnail projection={hourly(7)} color={:violet}/><figcaption>"Seven songs"</figcaption>
    </figure>
    <figure>
      <Thumbnail projection={hourly(8)} color={:violet}/><figcaption>"Eight songs"</figcaption>
    </figure>
  </div>
}

// Any day and any songs give the same picture.
fn hourly(size: Int) -> Projection {
  starts = Date { year: 2027, month: 1, day: 4 }
  songs = List.filled_by(size, number => Song { title: "{number}", artist: "Anyone" })
  Projection(Rotation { slots: Slots { hours: all_hours, minutes: [0] }, songs, starts }, starts)
}

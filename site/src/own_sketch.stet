// Where the viewer hands in their own sketch, and sees what has become of it.
import icons { Icon }
import uploads
import ../../src/hand_ins
import ../../src/round_page { RoundPage }
import ./lookups { picture_address }
import ./picture_button { PictureButton, PictureDrop }
import ./picture_upload { Purpose }

pub fn has_part_in(page: RoundPage) -> Bool {
  not page.is_mine_to_run and (page.own.may_hand_in or has_news(page))
}

fn has_news(page: RoundPage) -> Bool {
  page.own.is_pinned or page.own.waiting_picture_id is not none or page.own.reason is not none
}

pub view OwnBadges(page: RoundPage) {
  <p class="row own-badges" role="status">
    if page.own.is_pinned { <span class="badge success">"Pinned"</span> }
    if page.own.waiting_picture_id is not none and page.heading.stage is :voting {
      <span class="badge danger">"Not pinned"</span>
      <span class="muted">
        if page.own.is_pinned {
          "The vote opened without the last picture that you handed in."
        } else {
          "The vote opened without the picture that you handed in."
        }
      </span>
    } else if page.own.waiting_picture_id is not none {
      <span class="badge warning">"Waiting"</span>
    } else if page.own.reason is not none {
      <span class="badge danger">"Sent back"</span>
    } else if not has_news(page) {
      <span class="badge">"Nothing handed in"</span>
    }
  </p>
}

pub view HandInCard(page: RoundPage) {
  live own = page.own
  live round_id = page.heading.id
  live purpose = Purpose { round_id: @round_id, shown_picture_id: @own.last_picture_id }

  <PictureDrop purpose={@purpose}>
    <div class="card stack own-sketch">
      <div class="row"><h2>"Pencils out"</h2><OwnBadges page={page}/></div>
      <p class="muted">
        if @own.may_hand_in {
          "Hand in a picture of your sketch here, or give it to the coordinator, unsigned. Your colleagues only see it once it's pinned and voting opens."
        } else {
          "Your role has changed, so you can no longer hand in for this round."
        }
      </p>
      if @own.reason is some(reason) {
        <div class="alert warning">
          <p>"Your last picture was sent back: " <strong class="reason">{reason}</strong></p>
        </div>
      }
      <div class="own-pictures">
        if @own.pinned_picture_id is some(id) {
          <OwnPicture round_id={@round_id} id={id} caption="On the wall"/>
        }
        if @own.waiting_picture_id is some(id) {
          <OwnPicture round_id={@round_id} id={id} caption="With the coordinator"/>
        }
      </div>
      <uploads.UploadList/>
      <div class="row">
        if @own.may_hand_in {
          <PictureButton
            class.primary={not @own.is_pinned and @own.waiting_picture_id is none}
            purpose={@purpose}
          >
            <Icon name={icons.image_up}/>
            if @own.waiting_picture_id is none { "Hand in a picture" } else { "Replace" }
          </PictureButton>
        }
        if @own.waiting_picture_id is some(id) {
          <button
            class="ghost"
            disabled={uploads.is_sending()}
            on.click={await Server.hand_ins.withdraw(@round_id, id)}
          >
            "Withdraw"
          </button>
        }
      </div>
    </div>
  </PictureDrop>
}

view OwnPicture(round_id: Text, id: Text, caption: Text) {
  <figure>
    <img class="sheet" src={picture_address(round_id, id)} alt="Your sketch"/>
    <figcaption class="muted">{caption}</figcaption>
  </figure>
}

// One picture that isn't on the wall, enlarged.
import icons { Icon }
import extra/zoomable { Zoomable }
import widgets/dialog
import ./lookups { picture_address }

// `kind` says what the picture is, as in "Hand-in".
pub view CloseLook(title: Text, kind: Text, round_id: Text, picture_id: Text, on.close) {
  <dialog.Dialog class="light-table" aria-label="Light table" on.close={on.close()}>
    <div class="row">
      <h2>{title}</h2>
      <button class="ghost icon" aria-label="Close" on.click={on.close()}>
        <Icon name={icons.x}/>
      </button>
    </div>
    <Zoomable label={kind}>
      <div class="layers">
        <img src={picture_address(round_id, picture_id)} alt="The {kind.lower_ascii()}, enlarged"/>
      </div>
    </Zoomable>
  </dialog.Dialog>
}

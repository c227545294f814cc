// Copying from a transcript: the confirmation of a copy, and the way round a refusal.
import icons { Icon }
import ./by_hand { CopyByHand }
import ./copier { Copier }

// This lasts as long as the view that has it, so starting a run takes a confirmation away.
pub helper copy_desk() {
  pub var confirmation: Text? = none
  pub var copies = 0
  pub var refused: Text? = none

  pub action copy_text(text: Text, notice: Text) {
    queue if running

    if await Copier.write(text) is :copied { confirm(notice) } else { @refused = text }
  }

  action confirm(notice: Text) {
    restart if running

    @confirmation = notice
    @copies += 1
    await sleep(2s)
    @confirmation = none
  }

  pub fn dismiss_refusal() { @refused = none }
}

// The key has a second copy announced too, though its notice reads the same.
pub view Confirmation(desk: copy_desk) {
  <div class="confirmation" role="status">
    if desk.confirmation is some(notice) {
      <p key={desk.copies}><Icon name={icons.check}/>{notice}</p>
    }
  </div>
}

pub view Refusal(desk: copy_desk) {
  if desk.refused is some(text) {
    <CopyByHand key={text} text={text} on.close={desk.dismiss_refusal()}/>
  }
}

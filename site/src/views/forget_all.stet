import widgets/dialog
import ../history

action forget_rides() {
  skip if running

  detail = "That's every ride at every pace."
  if await dialog.confirm(
    "Forget all your rides?",
    detail: detail,
    accept: "Forget them",
    is_destructive: true,
  ) {
    await history.forget_all()
  }
}

pub view ForgetAll() {
  if history.ride_count > 0 {
    <button class="link end" on.click={forget_rides()}>
      "Forget {history.ride_count.with_noun("saved ride", "saved rides")}"
    </button>
  }
}

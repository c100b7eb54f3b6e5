// A friend's count for the dance, and the way back to watching it.
import icons { Icon }
import ../game

pub view Friend(remark: Str) {
  <div class="friend">
    <p>{remark}</p>
    <button class="small" on.click={game.watch_friend()}>
      <Icon name={icons.play}/>"Watch your friend’s dance"
    </button>
  </div>
}

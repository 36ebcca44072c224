// A line of words that changes as the experiment goes on.

// It takes up the room of the longest thing that it can say, so that each is whole and no dish
// jumps when it changes.
pub view Hint(all: [Text], children: view()) {
  <div class="hint">
    children()
    for text in all {
      <span class="room" data-text={text} aria-hidden="true"></span>
    }
  </div>
}

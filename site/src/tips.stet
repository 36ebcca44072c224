// The buttons' tooltips. The style sheet lets the mouse through them.
import page
import widgets/tooltips

var shown: page.Rect? = none
var hovered: page.Rect? = none

// The mouse can't dismiss a tooltip that a key has brought up, so it hides while it's in the way.
live is_in_the_way = @shown is some(box) and @hovered is some(button) and box.overlaps(button)

task follow_tip { await page.watch_rect(".tip", box => @shown = box) }

task follow_mouse {
  run while @shown is not none

  loop {
    @hovered = page.rect("button:hover")
    await Window.wait_for_match("button:hover")
  }
}

pub view Tips() {
  <tooltips.Tooltips popup_class={if @is_in_the_way { "tip in-the-way" } else { "tip" }}/>
}

# Reviews

## 2027-01-09, of a319a52

**No bug was found.**

### What was tried

All of the browser's runs were on Chromium's software GPU, and none on a real GPU or a phone.

- **The proved rules, on the GPU.** A copy of the page read its cells back after dotting, pepper, a dab, a toothpick, a boat, a pour and "Bring it back". No dye or soap was lost or outside the dish, and each dish of a pair had the same checksums as a lone dish of its milk.
- **The built page, with the browser's own events.** About 4,600 random keys, fingers, waits and turns of a phone. Enter held on a button, both mouse buttons at once, a drag that ends on a card, and the help opened over a held swab. A crash of the GPU just after a pour. 240 changes of dish, with no lasting growth in GPU memory.
- **Windows** from 1 by 1 to 11,520 by 1,080, and some 500 sizes with "Full after 105 dabs" on the gauges.
- **The world without a page.** Nearly five minutes of the show, dabs at the side and at several paces, a swab held for a minute, a spent dish left for three, and ten hands stirring for 40 seconds. Boats run dry and dabbed again. The opening dish dotted three times on three meshes, which added no dye.

### For the owner to decide

None of these breaks a written rule. The likeliest to hurt comes first.

1. **A picture can be lost with no warning.** A reload or a lost GPU takes both the dish that's shown and the one that's set aside, as README.md says. And only one is set aside: paint a picture, pour cream, press "Dot it" and pour again, and the picture is gone, since twenty stock drops made the second dish a person's own. Should pictures be kept more safely?
2. **"Full after" depends on how a child dabs.** Skim milk is full after 6 taps that are 8 seconds apart, but after 3 presses of 1.9 seconds each, or 10 dabs of one held swab. A swab that's dragged for just under 2 seconds counts one, and puts in 3.3 times a tap's soap. A pair is still fair, but two lone dishes may not be. Should the count follow the soap?
3. **A thumb that has slid on a card blocks the milk.** On a touch screen, slide a finger 24 pixels on a pair's gauge and leave it there. A second finger in the milk then does nothing, since the browser has begun a scroll, though there's nothing to scroll. A thumb that lies still does no harm.
4. **The help's last experiment has no clear answer.** Hold the swab for 30 seconds in skim milk, or 60 in cream, and launch a boat. In cream it still sails, at about a third of its usual speed, and in skim milk it goes by fits and starts. Was it meant to lie still?
5. **A lone dish's cards scroll in some small, squarish windows,** from 568 by 480 to 640 by 540, by up to 25 pixels. A pair's never did.

### What's called proved

In a copy, four slips together left all 147 claims proved: a pair's boats launched at different places, a held swab counting twice as fast, a dropper that stirs the milk, and fat called full with half of it left. The program has none of them. The next commit has README.md say that those parts are only tested.

## 2027-01-09, of a1f8c9e

**Three bugs were found,** all in the cards. None loses a picture or changes a figure.

### Bugs

1. **On a phone that's held sideways, the tools' card is cut off and scrolls.**
   - *Input:* with a touch screen, open the page at 568 by 320 and press "Both". In a test, call `tab.add_touch_screen()` before `tab.visit("/")`, and `needs_no_scrolling(tab)` is then false. With a mouse it's true, and no committed test adds a touch screen.
   - *Right:* every button is whole. README.md says that "with a pair nothing needs scrolling from 320 by 568 up, either way round", and TICKET.md's case 7 asks for this size.
   - *Seen:* the card scrolls sideways by 17 pixels. Its edge cuts 9 pixels off Pepper, Toothpick, Purple, "Dot it" and the help's button, though each can still be pressed. It's the same for a lone dish, and at 667 by 375, 844 by 390 and every other sideways size that was tried up to 480 high. While the show runs, it scrolls by 4.
2. **A color's tooltip covers "Dot it", and takes the click that was meant for it.**
   - *Input:* at 1280 by 720, pour cream. Rest the mouse on Green until its tooltip shows, move straight down to the middle of "Dot it", and click.
   - *Right:* the drops fall and the swab is picked up, as README.md says of one press.
   - *Seen:* "Green coloring" hides the button's label, and stays for as long as the mouse is on it. The click does nothing, and Red is still the marked tool. A second click works. It happened coming from each of the five colors, and at 600 by 400 too, but not after a click on the color. The software GPU's slow frames can hide it, so move the mouse in one step.
3. **In a high-contrast theme, no hint or remark can be seen, and the colors look alike.**
   - *Input:* open the page with `forced-colors: active`, light or dark, which is what Windows' contrast themes set. Here it was emulated in Chromium. Dab the milk.
   - *Right:* the gauge says "off it goes!", the tool has its hint, and a child can tell which button is which color.
   - *Seen:* there's blank card where the hint and the remark should be, for a lone dish and for a pair, though their words are in the page. The colors' buttons are all the same black or white drop, with no label, apart from the one that's chosen. The gauge's bars and its three colored dots are gone too, while its figures remain.

### For the owner to decide

The last review's five still stand, since no code has changed.

1. **No button works while a finger is in the milk.** On a touch screen, hold the swab down and tap "Soap" or a color with another finger, and nothing happens. So a child can't change the view in the middle of a held dab, and two who share a tablet block each other's buttons.
2. **A pinch on a card zooms the page, and a pinch on the milk can't undo it.** At 390 by 660, a pinch on the gauge zoomed in 2.4 times, which put the tools out of sight. Pinching the milk to zoom out dabbed it instead.
3. **Letter keys need a Latin layout.** With a Russian one, the key in the place of `S` does nothing.

### What else was tried

All of the browser's runs were on Chromium's software GPU, and none on a real GPU or a phone. The proved rules weren't read back from the GPU again.

- **Devices and settings.** Some 150 sizes with a touch screen, with "Full after" showing and the show on and off, which moved no dish. Upright at 320 by 568 nothing scrolls, and a pair's dishes are 148 pixels across. Screens of 2 and 3 times the density, a pen, long presses, dark mode, larger default fonts, and a browser with no GPU.
- **Frame rates.** A swab held for 3.5 seconds gave the same count, and the same gauge to within a point, at seven rates from 30 to 240 a second. At 24 it's in slow motion, as intended.
- **Leaving and returning.** A frozen tab, an hour between two frames, and going to another page and back. The picture that was set aside still came back.
- **Keys.** Caps Lock, shifted digits, the number pad, Ctrl and Alt, keys after the focused button is disabled, and keys in the help, which scroll it and never reach the dish.
- **The world without a page.** Seventy boats launched from one spot in skim milk, five at a time, with no swab. Pepper and a boat on the smallest mesh that a window gets, where each dye was conserved exactly.

# Reviews

## 2027-01-09, of a319a52

**No bug was found.**

### What was tried

All of the browser's runs were on Chromium's software GPU, and none on a real GPU or a phone.

- **The proved rules, on the GPU.** A copy of the page read its cells back after dotting, pepper, a dab, a toothpick, a boat, a pour and "Bring it back". No dye or soap was lost or outside the dish, and each dish of a pair had the same checksums as a lone dish of its milk.
- **The built page, with the browser's own events.** About 4,600 random keys, fingers, waits and turns of a phone. Enter held on a button, both mouse buttons at once, a drag that ends on a card, and the help opened over a held swab. A crash of the GPU just after a pour. 240 changes of dish, with no lasting growth in GPU memory.
- **Windows** from 1 by 1 to 11,520 by 1,080, and some 500 sizes with "Full after 105 dabs" on the gauges.
- **The world without a page.** Nearly five minutes of the show, dabs at the side and at several paces, a swab held for a minute, a spent dish left for three, and ten hands stirring for 40 seconds. Boats run dry and dabbed again. The opening dish dotted three times on three meshes, which added no dye.

### For the owner to decide

None of these breaks a written rule. The likeliest to hurt comes first.

1. **A picture can be lost with no warning.** A reload or a lost GPU takes both the dish that's shown and the one that's set aside, as README.md says. And only one is set aside: paint a picture, pour cream, press "Dot it" and pour again, and the picture is gone, since twenty stock drops made the second dish a person's own. Should pictures be kept more safely?
2. **"Full after" depends on how a child dabs.** Skim milk is full after 6 taps that are 8 seconds apart, but after 3 presses of 1.9 seconds each, or 10 dabs of one held swab. A swab that's dragged for just under 2 seconds counts one, and puts in 3.3 times a tap's soap. A pair is still fair, but two lone dishes may not be. Should the count follow the soap?
3. **A thumb that has slid on a card blocks the milk.** On a touch screen, slide a finger 24 pixels on a pair's gauge and leave it there. A second finger in the milk then does nothing, since the browser has begun a scroll, though there's nothing to scroll. A thumb that lies still does no harm.
4. **The help's last experiment has no clear answer.** Hold the swab for 30 seconds in skim milk, or 60 in cream, and launch a boat. In cream it still sails, at about a third of its usual speed, and in skim milk it goes by fits and starts. Was it meant to lie still?
5. **A lone dish's cards scroll in some small, squarish windows,** from 568 by 480 to 640 by 540, by up to 25 pixels. A pair's never did.

### What's called proved

In a copy, four slips together left all 147 claims proved: a pair's boats launched at different places, a held swab counting twice as fast, a dropper that stirs the milk, and fat called full with half of it left. The program has none of them. The next commit has README.md say that those parts are only tested.

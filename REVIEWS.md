# Reviews

## 2027-01-09, of 2b0c3ee

**Tried, without the page:** 1,000 whole evenings under random rules, 400 of them with changes of rules and calls by hand, and each quote given on joining against the real wait, on 480 more. Nothing panicked, every rider got home, no line outgrew its stalls, and under fixed rules the lane kept the curb clear until a car was moved on.

**Tried, in Chromium:** both bugs below; double clicks on "Call forward", "Use" and "Remove"; rewinding past a call; keeping and removing plans from two tabs; a full store; sorting the plans; and the closing card at 390 px. Only the two bugs went wrong.

### Bugs

**1. A line can run dry with riders waiting, and nobody is brought from town.**

- Input: under the house rules, choose "Hotel convention", press "New flights" nine times, and watch the Premium line from 4:32.
- Right answer: README.md says that an empty line brings a driver from town. That's ten minutes to the lot and ten to the curb, so a rider should have a car in about 20 minutes, as on most evenings.
- What it did: at 4:38 six Premium riders are waiting and there's nobody to call, since both drivers in line are out on short fares. By 4:46 ten are waiting. Nobody is asked from town at any time in this crowd. Eight riders wait over half an hour, and one who asks at 4:44 gets in at 5:39.
- It also happens with nobody at all in line. On "Friday rush", press "New flights" 25 times, turn passes off and rewind to 4:00. At 4:38 and 4:39 the Premium line is empty, three riders are waiting, and no car is on its way.

**2. The worst crowding that's reported is less than the page itself showed.**

- Input: on the first Friday, use the "Feeder lane" plan, and rewind to 4:00. Skip to 9:41, play one step at 30× to 9:41:15, and then skip to closing.
- Right answer: at least 11 cars at worst, since at 9:41:15 the page says "11 cars for 6 spaces now".
- What it did: the closing card says "9 cars at the terminal at worst", and "Compare rules" says "Peak of 9". That's three cars too many for the curb, when there were five. Under the house rules it shows 20 at 9:42:15, and reports 19. The peak was too low on 210 of 600 evenings with fixed rules, by up to four cars.
- "Curb overflow" is off too, in either direction. On the first Friday, "Clear curb" has over six cars for 24 minutes and reports 21, while "No console" has them for 18.5 and reports 20. Ten of the 600 evenings overflowed and reported "0 min".

### For the owner to decide

These look deliberate, or README.md names them, but each could mislead or hurt someone.

- **A pass holder can be told "Not worth it" for drivers who don't exist.** README.md says that their quote is too long if the line runs dry. On the first Hotel convention at 4:44, Ximena N. is told that 73 go before her, in a line of 45, and is quoted 78 min. She gets her rider in 28. Should the estimate stop at the drivers who could really be called?
- **Passes that were given up are shown as "spent".** The first Hotel convention ends with "161 earned, 161 spent" for Standard, but 67 of those drivers left without using theirs. That overstates what passes do. Should they be counted apart?
- **"Quotes kept" counts a quote as kept however much too long it was,** though a long quote is what sends a driver away. Over 20 conventions with advice off, one quote in ten was over ten minutes too long, and the worst by two and a half hours. Should those count as missed?
- **Quotes ignore "A pass trip can earn a new one".** Flipping it changed no quote at any minute of the first convention. With it off and short up to 12 miles, quotes allow for 63% of fares earning a pass, and 50% do. Should the allowance follow the switch?
- **A rider can stand for half an hour while their car circles.** On the Hotel convention after seven presses of "New flights", calling 15 minutes ahead from 4:00, Wei L. is given a rider at 6:07:30, and circles until 6:36:45. For 21 of those minutes, some space was empty or held by a car that wasn't loading. Should a car that has a rider get the next space?

README.md's other gaps did no harm that I saw. A wait for room held a driver in a lane of 16 places for at most 3¼ minutes on the four first evenings. Its question about "Call forward" is still open.

## 2027-01-09, of 5dd789f

The code is as it was for the review above, so its bugs and questions still stand. This one looked elsewhere, mostly at the controls.

**Tried, in Chromium:** scrolling by touch at 390 px; dragging and clicking the chart; the three speeds against a real clock; Back and reload; keeping and removing plans while one is being compared; 100 kept plans, which took 3 seconds to compare; and a full line of 64, scrolled to its end and then emptied. Only scrolling by touch went wrong.

**Tried, without the page:** every preset on the 77 evenings out of 1,200 whose last rider asks at 10:28 or later, and every rider was picked up. Also 720 rewinds through changes of rules and calls by hand, and each gave back the same cars, lines and figures.

### Bug

**On a touch screen, scrolling the page can move the clock, forget calls by hand and change the rules.** This was seen with Chromium's emulated touch, and not on a real phone.

- Input: at 390 by 800 px, pause the first Friday at 5:40, pick Nadia G. and press "Call forward". Scroll back to the map with a straight vertical swipe that happens to start on the chart, a tenth of the way along it.
- Right answer: the page scrolls, it's still 5:40, and she's still called. The ticket wants the button to work at this width, where the chart and all five sliders lie between the map and the phone.
- What it did: the page scrolled, and the clock went back to 4:41. That forgot the call, with no message and no undo: at 5:40 again, her phone says "Stay in the lot until you're called." A swipe that starts in the middle of the chart skips to 7:30. One that starts just above the chart only scrolls.
- The rules change in the same way. Vertical swipes that started near the right ends of two sliders took "Call ahead by" from 10 to 17 min, and the top-up from $0 to $17. A bare slider in Chromium does this too, but the chart is 73 px tall and doesn't look like one.

### For the owner to decide

These look deliberate, and each was seen on the first Friday.

- **Trying a plan in "Compare rules" changes the evening that's being watched, even if you put it back.** With 8 places in the lane from 4:00, pause at 9:38, use "House rules" and then "Feeder lane" again. The lane has gone from "8 of 8" to "0 of 8", and the closing card says 14 cars at worst, where it would have said 9. The note that a change applies from now on isn't shown on that screen. Should a change wait until you go back to the evening?
- **A spare car can stay far longer than "Send spare cars back after" says.** With that at 3 min, Imani R. (Premium) is at the curb from 5:08 until after 5:17, and is spare for 8½ minutes of it. README.md does say that the last car called goes back first, but the slider doesn't. Should it say so, or should her time count by itself?
- **A driver is shown as "Returning" before they've picked up their rider.** From 6:48 to 6:51 Wei M. (XL) is circling the terminal while the rider waits. The phone says only "That's a short fare, so a place is held for you", and not to go round again. Should it show "Circling" until the rider is in?

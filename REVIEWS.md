# Reviews

## 2027-01-09, of 2b0c3ee

**Tried, without the page:** 1,000 whole evenings under random rules, 400 of them with changes of rules and calls by hand, and each quote given on joining against the real wait, on 480 more. Nothing panicked, every rider got home, no line outgrew its stalls, and under fixed rules the lane kept the curb clear until a car was moved on.

**Tried, in Chromium:** both bugs below; double clicks on "Call forward", "Use" and "Remove"; rewinding past a call; keeping and removing plans from two tabs; a full store; sorting the plans; and the closing card at 390 px. Only the two bugs went wrong.

### Bugs

**1. A line can run dry with riders waiting, and nobody is brought from town.**

- Input: under the house rules, choose "Hotel convention", press "New flights" nine times, and watch the Premium line from 4:32.
- Right answer: README.md says that an empty line brings a driver from town. That's ten minutes to the lot and ten to the curb, so a rider should have a car in about 20 minutes, as on most evenings.
- What it did: at 4:38 six Premium riders are waiting and there's nobody to call, since both drivers in line are out on short fares. By 4:46 ten are waiting. Nobody is asked from town at any time in this crowd. Eight riders wait over half an hour, and one who asks at 4:44 gets in at 5:39.
- It also happens with nobody at all in line. On "Friday rush", press "New flights" 25 times, turn passes off and rewind to 4:00. At 4:38 and 4:39 the Premium line is empty, three riders are waiting, and no car is on its way.

**2. The worst crowding that's reported is less than the page itself showed.**

- Input: on the first Friday, use the "Feeder lane" plan, and rewind to 4:00. Skip to 9:41, play one step at 30× to 9:41:15, and then skip to closing.
- Right answer: at least 11 cars at worst, since at 9:41:15 the page says "11 cars for 6 spaces now".
- What it did: the closing card says "9 cars at the terminal at worst", and "Compare rules" says "Peak of 9". That's three cars too many for the curb, when there were five. Under the house rules it shows 20 at 9:42:15, and reports 19. The peak was too low on 210 of 600 evenings with fixed rules, by up to four cars.
- "Curb overflow" is off too, in either direction. On the first Friday, "Clear curb" has over six cars for 24 minutes and reports 21, while "No console" has them for 18.5 and reports 20. Ten of the 600 evenings overflowed and reported "0 min".

### For the owner to decide

These look deliberate, or README.md names them, but each could mislead or hurt someone.

- **A pass holder can be told "Not worth it" for drivers who don't exist.** README.md says that their quote is too long if the line runs dry. On the first Hotel convention at 4:44, Ximena N. is told that 73 go before her, in a line of 45, and is quoted 78 min. She gets her rider in 28. Should the estimate stop at the drivers who could really be called?
- **Passes that were given up are shown as "spent".** The first Hotel convention ends with "161 earned, 161 spent" for Standard, but 67 of those drivers left without using theirs. That overstates what passes do. Should they be counted apart?
- **"Quotes kept" counts a quote as kept however much too long it was,** though a long quote is what sends a driver away. Over 20 conventions with advice off, one quote in ten was over ten minutes too long, and the worst by two and a half hours. Should those count as missed?
- **Quotes ignore "A pass trip can earn a new one".** Flipping it changed no quote at any minute of the first convention. With it off and short up to 12 miles, quotes allow for 63% of fares earning a pass, and 50% do. Should the allowance follow the switch?
- **A rider can stand for half an hour while their car circles.** On the Hotel convention after seven presses of "New flights", calling 15 minutes ahead from 4:00, Wei L. is given a rider at 6:07:30, and circles until 6:36:45. For 21 of those minutes, some space was empty or held by a car that wasn't loading. Should a car that has a rider get the next space?

README.md's other gaps did no harm that I saw. A wait for room held a driver in a lane of 16 places for at most 3¼ minutes on the four first evenings. Its question about "Call forward" is still open.

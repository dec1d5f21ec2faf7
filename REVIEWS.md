# Reviews

## 2027-01-08, of 5bc3a6f

Two bugs were found, both in the board's cards. None was found in a plan, a runbook or saving.

### What was tried

It was all done on the built page, in Chromium.

- 300 generated boards, compared with a separate planner written from README.md. They had ticks, marks, closed machines, ties, tiny and huge sizes, and names such as `__proto__`, `10` and `a #1`. Every badge, stuck copy and round agreed, as did 619 badges' runbooks and the board after 631 recorded rounds. Each of the 268 suggestions that were taken gave a plan.
- Files that were cut short, doubled, opened twice or had odd numbers, and odd numbers in the forms.
- Two tabs, a change during a drag, double clicks and taps, an unreadable saved board, replacing a board and getting it back, and killing the browser a second after an edit.
- Nine boards of 50 machines and about 600 copies. The upgrade's panel opened within 1.2 seconds. The slowest badge took 3.4, for a stuck machine with 501 copies beside 25 closed ones.

### Bugs

**1. A copy that's dropped on a long machine name goes to another machine, or is stopped.**

- Input: a board with web (1 GiB, 1 CPU, 1 copy) and six upgraded machines of 8 GiB and 8 CPU, named `gke-production-europe-west4-default-pool-8f3a2c1d-x7k0` to `…x7k5`. web #1 is on x7k0. In a window of 1280 × 900, drag it by mouse to the first line of x7k4's name, 16 pixels below the top of that card, and let go.
- Right answer: web #1 is on x7k4. The pointer is inside that card, the card says "fits here", and the same drop works on a machine called n4.
- What it did: web #1 went to x7k1, the card above. The only sign was that the gap opened there. In a window of 1280 × 560, where the tray cuts off the second row, a drop on the second line of that name, 36 pixels down, put web #1 **in the tray**, though its minimum was 1.
- The longer the name, the more of the card is affected. Drops went to the card above as far as 16 pixels down for an upgraded `ip-10-0-143-204.eu-central-1.compute.internal`, 24 for the name above, and at least 40 for one of 75 characters. Undo mends it, if it's noticed.

**2. A meter draws no fill for small copies, so a nearly full machine's bar is blank.**

- Input: oak (256 GiB, 64 CPU) runs 240 copies of web (1 GiB, 0.25 CPU). The window is 1280 × 800.
- Right answer: both bars are 94% filled in web's color. The board is well within the size that the page is meant for.
- What it did: the used 94% of each bar was white, like the card, and only the gray stub at the end showed. On a 64 GiB machine, copies of 0.1 GiB left white holes in the bar. The figures above the bars are right.

### For the owner to decide

Each of these was seen, and may be what's wanted. README.md already asks about the first two.

1. **A suggestion can start a ticked copy on another machine.** On the ticket's board D with elm added, apply oak's plan, which leaves logs #1 in the tray. pine's only suggestion is then "Place the copies that aren't running", and it puts logs #1 on elm. The ticket says that no suggestion moves a ticked copy to another machine. The proof covers only copies that are running.
2. **A ticked agent's minimum can still turn every badge red.** On board D with logs' minimum at 2, both badges are "No plan found", and neither pine's panel nor the upgrade suggests anything. With the minimum at 1, applying oak's plan and then recording oak as done leaves logs #1 in the tray. The upgrade then has no round for pine and no suggestion, though it does warn of the tray.
3. **Letting go over the blank space under the cards can stop a copy.** On board D at 1280 × 800, web #1 was let go 120 pixels above the tray, and went into it. That took web below its minimum. README.md says that a copy that's let go off the board stays where it was, and this space counts as the board.
4. **Cutting a service's copies stops running ones without a word.** On the example, changing api from 6 copies to 4 took api #5 and #6 off hazel and maple.
5. **Opening a file replaces the board without asking.** After a reload, Undo can't bring the old one back. *Start an empty board* and *Load the example* both ask first.
6. **A full name and Enter can choose a different service.** With api-gateway listed before api, typing "api" in *Never on a machine with* and pressing Enter chooses api-gateway. The form does show that.
7. **A badge's rehearsal can still show "Empty" on a machine that holds copies.** The ticket had the badges hidden for that reason, but only in a round's rehearsal. Here the badge is only gray.
8. **A pause is sometimes called a move.** An attempt whose only step was "Pause db #1" says "After 1 move, no other machine could take it."
9. **From step 10, a runbook's details aren't nested under their step** when it's rendered as Markdown. They become a separate list after it. The words and the numbers stay right.

## 2027-01-08, a second review, of 13e1ee6

Four more bugs were found, all in how the page is drawn or touched. None gives a wrong plan or loses data. The code hasn't changed since the review above, so its two bugs are still open.

### What was tried

It was all done on the released page, in Chromium. Touch and high contrast were Chromium's imitations, and the planner wasn't compared with a second one again.

- About 1,500 random actions in two tabs: badges, rehearsals, rounds, suggestions, forms, menus and Undo. After every second one, a tab was compared with a freshly loaded one. All 768 pairs agreed, and nothing threw an error.
- 270 random drops by mouse and finger in six sizes of window, with the board scrolled and a plan open. Also moving a copy by the keys, by tapping its handle, and while turning the wheel.
- Short and narrow windows, dark mode, high contrast, and names in Hebrew or with HTML in them.
- Files with a byte order mark, in UTF-16, or with repeated keys, nulls or deep nesting. Each opened rightly or was refused.
- Blocked storage, which the page warns of. Plain HTTP, the Back button after another tab's change, Ctrl+Z in a form, and 13 runs of keys and clicks in *Never on a machine with*.
- Eight boards of about 600 copies, in shapes such as 600 services, thousands of apart rules, and every copy on one machine. Nothing took over 1.5 seconds.

### Bugs

**1. In a short, narrow window, the tray covers a plan's title and its close button.**

- Input: on the example, drag api #1 to the tray. Then click maple's badge in a window of 667 × 331 with touch, like a small phone on its side. Or use 683 × 328 with a mouse, like a 1366 × 768 laptop at 200% zoom.
- Right answer: the panel says "Draining maple" and "Drains in 2 moves", its steps can be read, and × closes it, as on an upright phone.
- What it did: the tray hid the title, the verdict and all of ×. A click there hit the tray, and Escape didn't close the plan either. No step was in sight, and they scrolled through a slit of 22 or 35 pixels. **Apply to board was in full view, with nothing on the screen to say which machine it would drain.** The machines had 36 pixels, and the page didn't scroll.
- At 667 × 375 and 640 × 360, about a fifth of × could be hit. With an empty tray at 667 × 331, × showed, but the steps had the same 22 pixels.

**2. After a tap on a copy's handle, a tap on "fits here" doesn't put it there.**

- Input: on the example, click or tap the handle of api #1, which lifts it. Then click or tap the dashed "fits here" box on birch. This was tried at 1280 × 800 with a mouse, and at 390 × 844 with touch.
- Right answer: api #1 is on birch. The box is drawn as the place to put it, and a tap on one of birch's copies does move it there. This is the only way to move a copy by pointer without dragging.
- What it did: the move was canceled, which was said only to a screen reader. A tap on birch's name, on its meter, or on the tray's "Drop a copy to stop it" canceled it too.

**3. In high contrast, the step that's being rehearsed can't be read.**

- Input: with forced colors on, as in Windows' contrast themes, open maple's badge on the example and click step 1.
- Right answer: "worker #3 → elm" and its instruction can be read, as step 2's can.
- What it did: they were white on pale lilac in the light theme, and black on dark purple in the dark one, and the step's number was blank. In the dark theme, the copies' "starting" and "leaving" tags were blank too. Neither theme drew any meter's bar, though the figures showed.

**4. With right-to-left names, a move's arrow points from the machine to the copy.**

- Input: a service called `שרת` (1 GiB, 1 CPU, 1 copy) runs on `אלון`, and `אורן` is empty. Both have 8 GiB and 8 CPU. Open the first machine's badge.
- Right answer: the arrow in the step's title points at the machine that the copy goes to, as in "web #1 → pine".
- What it did: it drew the machine on the left, then →, and then the copy. The sentence under the title was right.

### For the owner to decide

Each of these was seen, and may be what's wanted.

1. **On a phone, a swipe that begins on a copy's handle moves or stops it.** On the example at 390 × 844, a quick swipe down from api #1's handle put it in the tray. A swipe up from api #3's moved it from cedar to birch. No message was shown, and a swipe from the middle of a copy moved nothing. README.md says only that a finger rests on a copy to lift it.
2. **Clicking one handle and then another moves the first copy.** On the example, clicking api #1's handle and then redis #2's put api #1 on hazel. Neither README.md nor the help says that a click lifts a copy.
3. **A rehearsal can pass for the real board once it's scrolled.** "This is a rehearsal" and *Back to the board* scroll away with the first row of cards, and *Rehearse* can itself scroll them away. With 12 machines and round 8 chosen, cards said "Upgraded" that weren't, with no such words in sight.
4. **Cutting a service's copies can rename a running one.** On the example, put api #2 in the tray, and change api from 6 copies to 5. maple's api #6 becomes api #2 without a word, so a runbook that was copied earlier names a different copy.
5. **A suggestion can reopen a machine that's out for its upgrade.** On the example, apply maple's plan. hazel's panel then suggests "Reopen maple", and doesn't say that maple is still waiting.
6. **A refused file doesn't say which service is at fault.** One with `"memory": 0.0625`, which is 64 MiB, gets `"services.*.needs.memory": must have at most 3 digits after the point`. A machine's fault does give its position.
7. **Letting go over the heading moves a copy.** At 1920 × 1080, a copy that was let go on the heading above the cards went to a machine in the first row. This is like number 3 in the review above.

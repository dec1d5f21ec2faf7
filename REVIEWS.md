# Reviews

## 2027-01-08, of 5bc3a6f

Two bugs were found, both in the board's cards. None was found in a plan, a runbook or saving.

### What was tried

It was all done on the built page, in Chromium.

- 300 generated boards, compared with a separate planner written from README.md. They had ticks, marks, closed machines, ties, tiny and huge sizes, and names such as `__proto__`, `10` and `a #1`. Every badge, stuck copy and round agreed, as did 619 badges' runbooks and the board after 631 recorded rounds. Each of the 268 suggestions that were taken gave a plan.
- Files that were cut short, doubled, opened twice or had odd numbers, and odd numbers in the forms.
- Two tabs, a change during a drag, double clicks and taps, an unreadable saved board, replacing a board and getting it back, and killing the browser a second after an edit.
- Nine boards of 50 machines and about 600 copies. The upgrade's panel opened within 1.2 seconds. The slowest badge took 3.4, for a stuck machine with 501 copies beside 25 closed ones.

### Bugs

**1. A copy that's dropped on a long machine name goes to another machine, or is stopped.**

- Input: a board with web (1 GiB, 1 CPU, 1 copy) and six upgraded machines of 8 GiB and 8 CPU, named `gke-production-europe-west4-default-pool-8f3a2c1d-x7k0` to `…x7k5`. web #1 is on x7k0. In a window of 1280 × 900, drag it by mouse to the first line of x7k4's name, 16 pixels below the top of that card, and let go.
- Right answer: web #1 is on x7k4. The pointer is inside that card, the card says "fits here", and the same drop works on a machine called n4.
- What it did: web #1 went to x7k1, the card above. The only sign was that the gap opened there. In a window of 1280 × 560, where the tray cuts off the second row, a drop on the second line of that name, 36 pixels down, put web #1 **in the tray**, though its minimum was 1.
- The longer the name, the more of the card is affected. Drops went to the card above as far as 16 pixels down for an upgraded `ip-10-0-143-204.eu-central-1.compute.internal`, 24 for the name above, and at least 40 for one of 75 characters. Undo mends it, if it's noticed.

**2. A meter draws no fill for small copies, so a nearly full machine's bar is blank.**

- Input: oak (256 GiB, 64 CPU) runs 240 copies of web (1 GiB, 0.25 CPU). The window is 1280 × 800.
- Right answer: both bars are 94% filled in web's color. The board is well within the size that the page is meant for.
- What it did: the used 94% of each bar was white, like the card, and only the gray stub at the end showed. On a 64 GiB machine, copies of 0.1 GiB left white holes in the bar. The figures above the bars are right.

### For the owner to decide

Each of these was seen, and may be what's wanted. README.md already asks about the first two.

1. **A suggestion can start a ticked copy on another machine.** On the ticket's board D with elm added, apply oak's plan, which leaves logs #1 in the tray. pine's only suggestion is then "Place the copies that aren't running", and it puts logs #1 on elm. The ticket says that no suggestion moves a ticked copy to another machine. The proof covers only copies that are running.
2. **A ticked agent's minimum can still turn every badge red.** On board D with logs' minimum at 2, both badges are "No plan found", and neither pine's panel nor the upgrade suggests anything. With the minimum at 1, applying oak's plan and then recording oak as done leaves logs #1 in the tray. The upgrade then has no round for pine and no suggestion, though it does warn of the tray.
3. **Letting go over the blank space under the cards can stop a copy.** On board D at 1280 × 800, web #1 was let go 120 pixels above the tray, and went into it. That took web below its minimum. README.md says that a copy that's let go off the board stays where it was, and this space counts as the board.
4. **Cutting a service's copies stops running ones without a word.** On the example, changing api from 6 copies to 4 took api #5 and #6 off hazel and maple.
5. **Opening a file replaces the board without asking.** After a reload, Undo can't bring the old one back. *Start an empty board* and *Load the example* both ask first.
6. **A full name and Enter can choose a different service.** With api-gateway listed before api, typing "api" in *Never on a machine with* and pressing Enter chooses api-gateway. The form does show that.
7. **A badge's rehearsal can still show "Empty" on a machine that holds copies.** The ticket had the badges hidden for that reason, but only in a round's rehearsal. Here the badge is only gray.
8. **A pause is sometimes called a move.** An attempt whose only step was "Pause db #1" says "After 1 move, no other machine could take it."
9. **From step 10, a runbook's details aren't nested under their step** when it's rendered as Markdown. They become a separate list after it. The words and the numbers stay right.

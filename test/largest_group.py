#!/usr/bin/env python3
"""With 40 trainees who each marked different blocks on 8 by 8, the group's table takes under 2 s."""
import random
from real_app import running

rng = random.Random(1)


def offer(variety_count, number):
    """Cuts the field into squares, whose blocks run east or south by the bits of `number`."""
    side, per_row = variety_count, 8 // variety_count
    plots, marks = [], []
    for row in range(8):
        for column in range(8):
            square = row // side * per_row + column // side
            line, step = (column, row) if number >> square & 1 else (row, column)
            plots.append(step % side)
            marks.append(square * side + line % side + 1)
    return {"plots": plots, "marks": marks, "reasoning": "W" * 600}


def revealed_trial(officer, trainees, variety_count):
    id = officer.call("designs/create", design={
        "title": "Long Acre", "crop": "Wheat", "briefing": "", "clues": [], "requires_blocks": True,
        "varieties": [{"name": f"Line {i}", "true_yield": f"90.{i}"} for i in range(variety_count)],
        "soil": [[f"{rng.uniform(-20, 20):.1f}" for _ in range(8)] for _ in range(8)]})
    for revision, stage in enumerate(["open", "locked", "revealed"], 1):
        officer.call("running/move_to", seen={"id": id, "revision": revision}, stage=stage)
        if stage == "open":
            code = officer.call("trials/get", id=id)["code"]
            for number, trainee in enumerate(trainees):
                trainee.call("taking_part/join", code=code)
                trainee.call("taking_part/hand_in", id=id, replacing=None, offer=offer(variety_count, number))
    return id


def time_the_table(tab, id):
    tab.visit(f"/trials/{id}")
    took = tab.run(f"""(async () => {{
      const start = performance.now();
      {tab.find("[role=tab]", "Group")}.click();
      do await new Promise(requestAnimationFrame); while (!document.querySelector(".group tbody tr"));
      return performance.now() - start;
    }})()""")
    tab.wait_for_text("1–25 of 40")
    tab.find(".group td:last-child", " of 200")
    return took


with running() as (server, tab):
    officer = server.signed_in("admin")
    trainees = [server.joined(f"trainee{number}") for number in range(40)]
    tab.visit("/")
    tab.sign_in("admin")

    # Two varieties have the most blocks, and eight the most pairs.
    for variety_count in [2, 8]:
        id = revealed_trial(officer, trainees, variety_count)
        took = min(time_the_table(tab, id) for _ in range(3))  # Other tests share the machine.
        print(f"With {variety_count} varieties, the table took {took:.0f} ms.")
        assert took < 2000

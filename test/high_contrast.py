#!/usr/bin/env python3
"""Reads the page's pixels with forced colors, light and dark, which a page test can't turn on."""
import sys

sys.dont_write_bytecode = True
from support.chromium import Chromium

LONG_WAY_ADA = "/#deep-416461-usuYbuoYosYfusuYbuoYosYfusuYbuoYosYfSoos-3515204509"
SKINS = ["fbdcc6", "f3c6a0", "dba677", "b57a50", "8a5636"]

# This is how far round a control its marks may be drawn.
MARGIN = 6


def luminance(color):
    parts = [part / 255 for part in color]
    red, green, blue = [p / 12.92 if p <= 0.04045 else ((p + 0.055) / 1.055) ** 2.4 for p in parts]
    return 0.2126 * red + 0.7152 * green + 0.0722 * blue


def stands_out(color, ground):
    """Whether they have the contrast that WCAG asks of a control, which is 3 to 1."""
    darker, lighter = sorted([luminance(color), luminance(ground)])
    return lighter + 0.05 >= 3 * (darker + 0.05)


def has_an_edge(picture):
    """Whether the top and the bottom of a picture that has a margin stand out from that."""
    column = [row[len(row) // 2] for row in picture]
    ends = [column[MARGIN - 2 : MARGIN + 2], column[::-1][MARGIN - 2 : MARGIN + 2]]
    return all(any(stands_out(color, end[0]) for color in end) for end in ends)


def differ_plainly(one, other):
    changed = [stands_out(a, b) for rows in zip(one, other) for a, b in zip(*rows)]
    return sum(changed) >= len(changed) / 20


def welcome_card(browser, media):
    browser.open("/", media)
    sound = "[aria-label=Sound]"
    on = browser.picture(sound, MARGIN)
    browser.click(sound)
    off = browser.picture(sound, MARGIN)
    yield "the Sound button can be seen, on and off", has_an_edge(on) and has_an_edge(off)
    yield "it looks different on and off", differ_plainly(on, off)
    yield "the big button has an edge", has_an_edge(browser.picture("#cheer", MARGIN))

    for number, color in enumerate(SKINS, 1):
        skin = f".skins input:nth-child({number})"
        before = browser.picture(skin, MARGIN)
        browser.click(skin)
        after = browser.picture(skin, MARGIN)
        middles = [bytes(it[len(it) // 2][len(it[0]) // 2]).hex() for it in (before, after)]
        yield f"skin {number} has its own color", middles == [color, color]
        yield f"skin {number} is marked once it's chosen", differ_plainly(before, after)


def knack_bar(browser, media):
    browser.open(LONG_WAY_ADA, media)
    picture = browser.picture(".bar", MARGIN)
    yield "the knack's bar has an edge", has_an_edge(picture)

    ground, row = picture[0][0], picture[len(picture) // 2][MARGIN:-MARGIN]
    inked = [stands_out(color, ground) for color in row]
    filled = inked.index(False)
    yield "it's filled to 7%", round(100 * filled / len(row)) == 7

    # The last pixels are the bar's own edge.
    rest = {round(100 * at / len(row)) for at in range(filled, len(row) - 2) if inked[at]}
    yield "its mark is at 60%", rest == {60}


def has_a_face(picture):
    """Whether there are words or a drawing to be seen, inside a control's edge."""
    inset = MARGIN + 5
    colors = {color for row in picture[inset:-inset] for color in row[inset:-inset]}
    return stands_out(min(colors, key=luminance), max(colors, key=luminance))


# Numbers the controls that can be used, and gives each one's name and kind.
FIND_CONTROLS = """() => {
  const within = [...document.querySelectorAll("dialog[open]")].at(-1) ?? document
  for (const it of document.querySelectorAll("[data-control]")) delete it.dataset.control
  return [...within.querySelectorAll("button, input, textarea, select, a[href]")]
    .filter(it => it.checkVisibility())
    .map((it, number) => {
      it.dataset.control = number
      const name = it.ariaLabel ?? it.labels?.[0]?.textContent ?? it.textContent
      return {
        name,
        is_input: it.matches("input"),
        is_heading: it.matches("th *"),
        has_state: it.matches("[aria-pressed], [type=radio], [type=checkbox]"),
      }
    })
}"""

IS_ON = "it => document.querySelector(it).matches('[aria-pressed=true], :checked')"


def controls_in_view(browser):
    controls = browser.run(FIND_CONTROLS)
    yield "there are controls", len(controls) >= 2

    # Clicking each in turn, twice over, shows every toggle and every choice both on and off.
    looks = {number: {} for number, it in enumerate(controls) if it["has_state"]}
    for number in [*range(len(controls)), *looks]:
        control, selector = controls[number], f"[data-control='{number}']"
        for is_clicked in [False, True] if control["has_state"] else [False]:
            if is_clicked:
                browser.click(selector)
            picture = browser.picture(selector, MARGIN)

            # A column's heading has no edge in any colors, and an input may have no words.
            yield f"“{control['name']}” has an edge", control["is_heading"] or has_an_edge(picture)
            yield f"“{control['name']}” can be read", control["is_input"] or has_a_face(picture)
            if control["has_state"]:
                looks[number][browser.run(IS_ON, selector)] = picture

    for number, look in looks.items():
        name = controls[number]["name"]
        yield f"“{name}” shows when it's on", differ_plainly(look[True], look[False])


def every_control(browser, media):
    """Controls are found afresh on each screen, so new ones are tried too."""
    browser.open("/", media)
    browser.wait_for(".welcome")
    yield from controls_in_view(browser)

    # Her greeting would go by itself halfway through, so the page is loaded again without it.
    browser.open(LONG_WAY_ADA, media)
    browser.wait_for("#choices")
    browser.visit("/")
    browser.wait_for("#choices")
    yield from controls_in_view(browser)

    browser.click("[aria-label='Baby book']")
    browser.wait_for("dialog[open]")
    yield from controls_in_view(browser)

    browser.click("dialog footer button")
    browser.wait_for("[role=alertdialog]")
    yield from controls_in_view(browser)

    # The notice about an unreadable save has a button, and outlasts the greeting.
    browser.run("() => localStorage.setItem('baby', '{')")
    browser.visit("/?again#fair-426f-usY-1424189974")
    browser.wait_for(".toast")
    browser.wait_for("body:not(:has(.toast + .toast))")
    yield from controls_in_view(browser)


def main():
    failures = set()
    with Chromium() as browser:
        for scheme in ["light", "dark"]:
            media = {"forced-colors": "active", "prefers-color-scheme": scheme}
            for checks in [welcome_card, knack_bar, every_control]:
                for words, is_true in checks(browser, media):
                    if not is_true:
                        failures.add(f"In {scheme}, this isn't so: {words}.")
    sys.exit("\n".join(sorted(failures)) or 0)


main()

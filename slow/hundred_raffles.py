#!/usr/bin/env python3
"""Writes in 100 raffles of the built site, one by one. From the project's top:

    stet build && SITE=site/tmp/site slow/hundred_raffles.py
"""
import pathlib
import sys
import time

sys.dont_write_bytecode = True
sys.path.append(str(pathlib.Path(__file__).parent.parent / "test"))
from built_site import open_raffle, run_in_chromium


def push_out_a_grid_on_the_screen(first, site):
    second = first.another_window()
    open_raffle(first, site + "?seed=3&grade=tricky")
    first.type("8192")
    open_raffle(second, site + "?seed=101&grade=gentle")
    for seed in range(1, 101):
        second.evaluate("document.querySelector('#seed').select()")
        second.call("Input.insertText", text=str(seed))
        second.click("Go")
        second.wait_for(f"location.search.includes('={seed}&') && !!document.querySelector('main:not([inert])')")
        second.click("1")
        second.wait_for_texts(".digit", "1")
    time.sleep(1)
    first.wait_for_texts(".digit", "8 1 9 2")
    first.wait_for("[...document.querySelectorAll('button:enabled')].some(it => it.innerText.trim() == 'Undo')")
    first.choose("Ivy")
    first.type("1")
    first.wait_for_texts(".digit", "8 1 1 9 2")
    for raffle, digits in [("3&grade=tricky", "8 1 1 9 2"), ("1&grade=gentle", ""), ("2&grade=gentle", "1")]:
        open_raffle(first, f"{site}?seed={raffle}")
        first.wait_for_texts(".digit", digits)


run_in_chromium(push_out_a_grid_on_the_screen)

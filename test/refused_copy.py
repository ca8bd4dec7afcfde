#!/usr/bin/env python3
"""Checks that a link which the browser won't copy is in the address bar until the song is changed.

It's a script because a page test's clipboard never refuses.
"""
import sys

sys.dont_write_bytecode = True
from page import click_button, open_page, reload, set_field, wait_for

REFUSAL = """
Clipboard.prototype.write = Clipboard.prototype.writeText = async () => {
  throw new DOMException('Not allowed', 'NotAllowedError');
};
"""
NOTICE = "This browser wouldn't copy the link, so it's in the address bar."

with open_page(REFUSAL) as tab, open_page() as friend:
    set_field(tab, ".words", "Mine")
    click_button(tab, "Copy link")
    wait_for(tab, f"all('.toast').some(toast => toast.textContent.includes({NOTICE!r}))")

    friend.call("Page.navigate", url=tab.run("location.href"))
    wait_for(friend, "document.querySelector('.words')?.value == 'Mine'")

    set_field(tab, ".words", "Yours")
    wait_for(tab, "location.hash == ''")
    reload(tab)
    assert tab.run("all('.words')[0].value") == "Yours"

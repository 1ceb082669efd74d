"""Stands in for the accounting system. It isn't a test, so it has no #! line."""
LINE = b"01/12/2026 08:15  TL51XK2P9Q  CUSTOMER DEPOSIT  2547XXXXX123   1,500.00  48,250.00\r\n"
LAYOUT = {
    "account": {"line": 2, "label": "AGENT NO:"},
    "counter": {"line": 1, "label": "PAGE"},
    "total_label": "OF",
}
DATED = {**LAYOUT, "period": {"line": 3, "label": "PERIOD:"}, "period_format": "DD/MM/YYYY"}


def statement(account, pages, body=LINE * 60):
    return b"".join(
        b"PAGE %d OF %d\r\nAGENT NO: %07d\r\n%s\f" % (number, pages, account, body)
        for number in range(1, pages + 1)
    )


def dated_page(account, period=b"31/12/2026"):
    return statement(account, 1, b"PERIOD: %s\r\n" % period)

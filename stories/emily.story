title: A Rose for Emily
- the funeral
- taxes remitted: the Colonel's tale
- the smell
- father's death
- Homer's return
- the funeral
father's death before Homer's return
the smell after Homer's return
the smell before the funeral
taxes remitted after father's death
taxes remitted before the funeral

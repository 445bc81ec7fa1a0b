# Notes

## Open questions
- **Is "work in progress" at a stop the running jobs, or the whole orders?** We take it to be the
  running jobs, since the spec also asks where everything is. Panes may be left on the racks.
- **What if a pane is reported broken after its unit was assembled?** A single pane can't be
  replaced in a sealed unit, so it isn't remade. The order is recorded as damaged instead.
- **Who moves the glass?** We assume handling equipment that carries out every command, in order.
  Only the machines fail, and a machine never puts a pane on a rack unasked.

## Rules that must always hold
1. No rack ever holds more than its capacity, and no machine holds two panes.
2. Panes that wait for their partners never fill the assembly rack, whatever breaks.
3. A breakage gets exactly one replacement, however often or late it's reported, unless it's the
   one at which the order is abandoned.
4. A unit is assembled once, from its own panes, each of them cut, tempered, washed and unbroken.
5. A silent machine doesn't hold up the line: while each stage has a machine that answers, every
   order ends.
6. After a stop, the record says where every pane is, and the next run goes on from there.

# Notes

## Open questions about the spec
- **Does an agency's share follow the work?** Here it does. Work that moves to an institute of
  another agency lowers one agency's commitment and raises the other's. To keep the first agency
  paying, replace the work with cash instead.
- **Does a unit that's rejected later keep the credit of its earlier stages?** Here it does, and its
  replacement earns only the stages that were left.
- **How is a mistaken entry corrected?** The spec gives no way, so components' values, acceptances,
  decisions and payments are final.
- **Who approves an amendment?** Here any one member of the resource board does, on its behalf. The
  consent of the institute that takes work over isn't recorded.

## Rules that must always hold
1. A component earns its agreed value only once, however many institutes share its stages.
2. Moving unfinished work, or replacing it with cash, never changes the project's total.
3. Nobody loses credit for work that was accepted.
4. Spares earn nothing without an amendment that the board has approved.
5. Credit comes only from units that the laboratory accepted, stage by stage, in order.
6. No shipment, acceptance, amendment or payment counts twice, even if it's sent twice or at once.
7. An agency owes exactly what it committed to, less its institutes' credit and the cash it has paid.

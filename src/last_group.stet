// Holds back the transfers from the trays that a worklist says go last.
import ./worklist { Transfer, Tray, Well }

// Puts the last group after the rest, and keeps the order within each. A transfer that waits for
// one in the group is in it too, whatever its tray, since it would otherwise be made out of turn.
pub fn put_last(take transfers: List<Transfer>, last_trays: [Tray]) -> List<Transfer> {
  if last_trays.is_empty() { return transfers }

  var rest = List<Transfer>(), group = List<Transfer>()
  var sources = Set<Well>(), targets = Set<Well>()  // of the group
  for transfer in transfers {
    (from, to) = (transfer.from, transfer.to)
    has_to_wait = targets.has(from) or sources.has(to) or (targets.has(to) and not to.is_trough)
    if last_trays.has(from.tray) or has_to_wait {
      group.push(transfer)
      sources.add(from)
      targets.add(to)
    } else {
      rest.push(transfer)
    }
  }

  rest + group
}

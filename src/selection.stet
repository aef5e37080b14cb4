// Which of the deliveries' trays a run is about.
import ./records { Code, Delivery, Lookup, Tray }

pub type Selection = every_tray | labelled(Code)

pub fn Selection.includes(self, tray: Tray) -> Bool {
  self is not :labelled(label) or tray.label == label
}

// Whether a delivery that was read has one of these trays.
pub fn Selection.is_found_in(self, deliveries: Map<Text, Lookup<Delivery>>) -> Bool {
  deliveries.any((_, lookup) => {
    lookup is :found(delivery) and delivery.trays.any(tray => @includes(tray))
  })
}

import ./fleet { CustomerId, ServerId }

// Something that calls for a new set of servers.
pub type Need =
  | place(CustomerId)
  | replace(CustomerId, ServerId)
  | isolate(List<CustomerId>)
  | release(CustomerId)

// Whether the need calls for this customer to move.
pub spec fn is_about(need: Need, customer: CustomerId) -> Bool {
  match need {
    :place(one) | :replace(one, _) | :release(one) => one == customer
    :isolate(group) => group.has(customer)
  }
}

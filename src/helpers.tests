import ./fleet { ServerId }

pub fn ids(numbers: [Int]) -> List<ServerId> { numbers.map(number => ServerId(number)) }

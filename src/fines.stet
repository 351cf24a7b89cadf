// What a late return costs.
import json { Json }

pub type Money = Decimal(2)
pub type Price = Money where 0 <= it <= 1_000_000

// What an item's class charges for each overdue day, and the most that it charges for one loan.
pub data Terms is Json { daily_fine: Price, cap: Price }

// Why putting a job's steps in groups loses no part.
part of outcome

// A job that's made of the planned steps, in any order, gives what they do.
pub proof fn grouping_keeps_every_part(
  planned: [Step],
  job: Job,
  items: [Item],
  shop: Shop,
  stock: Stock,
) {
  require cut_list.are_for(planned, items, shop, stock)
  require every step in job.steps {
    any original in planned { step.is_renumbered(original) }
  }

  require every i, item in items { count_for(job.steps, i) == item.count }
  claim gives_all(job, items, shop, stock)
}

test "each lane and each job runs once, and their results are in order" {
  (count, job_count) = (each(1..=4), each(0..=3))
  (worked, done) = map_with_jobs(count, lane => "lane {lane}", job_count, job => 10 * job)
  expect worked == List.filled_by(count, lane => "lane {lane}")
  expect done == List.filled_by(job_count, job => 10 * job)
}

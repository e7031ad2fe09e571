// These tests run the real server on a simulated network, disk and clock.
import server/scenarios { anonymous }

with scenarios

test "a new server has applied nothing" {
  scenarios.run(main, () => {
    expect anonymous().get("/feed").body == `{"applied_through":0,"held":0,"gap":null}`
  })
}

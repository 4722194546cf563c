// Runs the real main on a simulated machine, while somebody renames folders.
import io
import server/scenarios { main_host, start_command, wait }
import ./scene { move, sheet, text_of, with_files }

test "a TREE that's renamed as a shipment and made again keeps its bytes" with scenarios {
  with_files([("t/Acme_US/a", sheet)], () => {
    lock = main_host().run_function(() => io.lock("t/Acme_US/"))
    process = start_command("--apply m t/Acme_US")
    wait(1s)
    move("t/Acme_US", "t/Acme_US 선적완료")
    main_host().run_function(() => io.make_folders("t/Acme_US"))
    _ = take lock

    exit_code = process.wait_for_exit(1m)
    expect text_of("t/Acme_US 선적완료/a") == sheet
    expect exit_code == 3 and process.stdout().ends_with("\n1 failed\n")
  })
}

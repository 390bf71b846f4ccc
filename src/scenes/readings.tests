// The `readings` command: its rows, readings and ranges.

import server/scenarios { CommandResult, run_command }
import ../main { unfit_warning, with_tool }

test "readings has a row for every row, with the value as it was written" with scenarios {
  input = "day,temp\na,12.2\nb,12.80\nc,NA\nd,12.25\ne,-0.6\nf,13\ng,\"1,2?\"\nh,-9999\n"
  stdout = """
    line,label,archived,status,period,low,high,outer_low,outer_high,readings
    2,a,12.2,fits,1,11.944,12.500,11.944,12.500,54F by 1F/0.1C
    3,b,12.80,fits,1,12.500,13.056,12.500,13.056,55F by 1F/0.1C
    4,c,NA,missing,,,,,,
    5,d,12.25,unfit: no history produces it,,,,,,
    6,e,-0.6,fits,1,-0.834,-0.277,-0.834,-0.277,31F by 1F/0.1C
    7,f,13,stray,1,12.950,13.050,12.950,13.050,13.0C by 0.1C
    8,g,"1,2?",unfit: not a number,,,,,,
    9,h,-9999,unfit: below absolute zero,,,,,,

    """
  stderr = unfit_warning(3)
  with_tool(() => {
    expect run_command(
      "readings - --column temp --histories histories --stray-odds 5 --close-odds 2",
      input: input,
    ) == CommandResult { stdout, stderr }
  })
}

test "tied histories each offer their readings, and the range holds them all" with scenarios {
  with_tool(() => {
    expect run_command("readings - -H 1F -H 1F:floor -H 0.5F/1F", input: "54").stdout.ends_with(
      "\n1,,54,fits,1,53.250,55.000,53.250,55.000,"
        + "53.5F to 54.0F by 0.5F/1F | 54F by 1F | 54F by 1F:floor\n"
    )
  })
}

test "a mean is offered with the finer step that it imitates" with scenarios {
  stdout = """
    line,label,archived,status,period,low,high,outer_low,outer_high,readings
    1,,12.5,fits,1,12.222,12.778,12.222,12.778,54.5F by 0.5F/0.1C | sum 109F by 1F/mean2/0.1C
    2,,12.2,fits,1,11.944,12.500,11.944,12.500,54.0F by 0.5F/0.1C | sum 108F by 1F/mean2/0.1C
    3,,-0.3,fits,1,-0.556,0.000,-0.556,0.000,31.5F by 0.5F/0.1C | sum 63F by 1F/mean2/0.1C
    4,,12.3,unfit: no history produces it,,,,,,
    5,,-18.1,fits,1,-18.334,-17.777,-18.334,-17.777,-0.5F by 0.5F/0.1C | sum -1F by 1F/mean2/0.1C

    """
  command = "readings - -H 1F/mean2/0.1C -H 0.5F/0.1C"
  with_tool(() => {
    expect run_command(command, input: "12.5\n12.2\n-0.3\n12.3\n-18.1\n")
      == CommandResult { stdout, stderr: unfit_warning(1) }
  })
}

test "corrections move the range, and not the reading" with scenarios {
  stdout = """
    line,label,archived,status,period,low,high,outer_low,outer_high,readings
    1,,12.5,fits,1,12.200,12.778,12.200,12.778,54F by 1F/+0.5F/0.1C | 55F by 1F/0.1C/-0.3C/0.1C
    2,,-0.3,fits,1,-0.578,0.000,-0.578,0.000,31F by 1F/+0.5F/0.1C | 32F by 1F/0.1C/-0.3C/0.1C
    3,,10.3,fits,1,9.977,10.556,9.977,10.556,50F by 1F/+0.5F/0.1C | 51F by 1F/0.1C/-0.3C/0.1C

    """
  command = "readings - -H 1F/0.1C/-0.30C/0.1C -H 1F/+0.5F/0.1C"
  with_tool(() => {
    expect run_command(command, input: "12.5\n-0.3\n10.3\n") == CommandResult { stdout }
  })
}

test "a mean can be corrected" with scenarios {
  stdout = """
    line,label,archived,status,period,low,high,outer_low,outer_high,readings
    1,,10.3,fits,1,10.250,10.875,10.250,10.875,sum 24.0R by 0.5R:floor/mean3/+0.2R/0.1C
    2,,0.0,fits,1,0.041,0.667,0.041,0.667,sum -0.5R by 0.5R:floor/mean3/+0.2R/0.1C
    3,,-5.2,fits,1,-5.167,-4.541,-5.167,-4.541,sum -13.0R by 0.5R:floor/mean3/+0.2R/0.1C
    4,,10.4,unfit: no history produces it,,,,,,

    """
  command = "readings - -H 0.5R:floor/mean3/+0.2R/0.1C"
  with_tool(() => {
    expect run_command(command, input: "10.3\n0.0\n-5.2\n10.4\n")
      == CommandResult { stdout, stderr: unfit_warning(1) }
  })
}

import test_tabs { open_tab }
import server/scenarios { anonymous, checkpoint }
import ./account
import ./helpers { joined, mailed_code, sign_in_by_form, signed_in }
import ./main { play }
import ./fleet
import ./people

test "a mailed link replaces a forgotten password, and works once" with scenarios, test_tabs {
  play(() => {
    (old_session, tab, since) = (joined("ann"), open_tab("/sign-in"), checkpoint())
    tab.click("Forgot your password?")
    tab.type("Email", "ann@example.com")
    tab.click("Send a link")
    code = mailed_code("ann", since)

    tab.visit("/reset#{code}")
    tab.type("Password", "another-password")
    tab.click("Set password")
    tab.click("Sign in with it")
    sign_in_by_form(tab, "ann", "another-password")
    expect tab.is_visible("Your account")
    expect old_session.send(Server.fleet.list()) fails e and e.kind is :signed_out
    expect anonymous().send(Server.reset.set_password(code, "a-third-password")) fails _
  })
}

// The mail is only in English, so a captain who reads Arabic changes the language first.
test "an invitation still works after changing the page's language" with scenarios, test_tabs {
  play(() => {
    since = checkpoint()
    signed_in("admin").send(Server.people.invite("Omar", "omar@example.com", :captain))
    tab = open_tab("/reset#{mailed_code("omar", since)}")
    tab.click("العربية")
    tab.type("كلمة المرور", "a-password")
    tab.click("تعيين كلمة المرور")
    expect tab.is_visible("تم تعيين كلمة المرور.")
    expect signed_in("omar").send(Server.account.me())?.is_captain == true
  })
}
